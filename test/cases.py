"""Lets a script here hold several cases, each of which can be read alone."""
import os


def case(function):
    """Runs the function at once, in an empty folder that's named after it."""
    start = os.getcwd()
    os.mkdir(function.__name__)
    os.chdir(function.__name__)
    function()
    os.chdir(start)
