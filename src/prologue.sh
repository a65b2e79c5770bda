set -u

refuse() {
  echo "Nothing was changed: $1" >&2
  exit 1
}

case $0 in /*) script=$0 ;; *) script=$PWD/$0 ;; esac
[ -f "$script" ] || refuse "$name has to be run from its file"

step_lines() { LC_ALL=C grep -E '^(make_folder|move|remove_folder) ' "$script"; }

# A shell runs each line as it reads it, so a copy that has lost its end must find that out first.
[ $(step_lines | wc -l) -eq "$step_count" ] && [ $(tail -c 1 "$script" | wc -l) -eq 1 ] ||
  refuse "this copy of $name is incomplete"

usage() {
  echo "usage: sh $name TOP_FOLDER [FIRST_STEP]" >&2
  exit 2
}

[ $# -ge 1 ] && [ $# -le 2 ] && [ -d "$1" ] || usage
first=${2:-1}
case $first in '' | 0* | *[!0-9]*) usage ;; esac
[ "$first" -le "$step_count" ] || [ "$first" = 1 ] || usage

# Without -P and ./, cd reads some paths in a way of its own, and may end up in another folder.
case $1 in /*) cd -P "$1" ;; *) cd -P "./$1" ;; esac || exit 2
step=0

# The script stops only between steps, so that it can say how far it got. After a hangup or a closed
# pipe nobody might see that, so it goes on to the end.
is_interrupted=false
trap 'is_interrupted=true' INT TERM
trap '' HUP PIPE

uninterrupted() (
  trap '' INT TERM
  exec "$@"
)

# A control character in a name could rewrite the screen, so it's shown as a question mark.
say() {
  case $1 in
    *[[:cntrl:]]*) printf '%s\n' "$1" | LC_ALL=C tr '\001-\011\013-\037\177' '[?*]' ;;
    *) printf '%s\n' "$1" ;;
  esac
}

stop() {
  say "Stopped before step $step of $step_count: $1" >&2
  echo "To carry on: sh $name TOP_FOLDER $step" >&2
  [ "$step" -eq 1 ] || echo "To go back: sh $opposite TOP_FOLDER $((step_count - step + 2))" >&2
  exit 1
}

# Fails for a step that comes before FIRST_STEP.
begin_step() {
  step=$((step + 1))
  [ "$step" -ge "$first" ] || return 1
  ! "$is_interrupted" || stop "it was interrupted"
  say "$step: $*" 2>/dev/null || :
}

exists() { [ -e "./$1" ] || [ -L "./$1" ]; }

# A link in place of a folder would lead the step somewhere else, perhaps off the drive.
stop_at_links() {
  for above in "$@"; do
    while [ "${above%/*}" != "$above" ]; do
      above=${above%/*}
      [ ! -L "./$above" ] || stop "$above is a link, and not a folder"
    done
  done
}

move() {
  begin_step move "$1" to "$2" || return 0
  stop_at_links "$1" "$2"
  exists "$1" || stop "$1 doesn't exist"
  ! exists "$2" || stop "$2 already exists"
  uninterrupted mv -n "./$1" "./$2" && ! exists "$1" || stop "$1 couldn't be moved"
}

make_folder() {
  begin_step make "$1" || return 0
  stop_at_links "$1"
  uninterrupted mkdir "./$1" || stop "$1 couldn't be made"
}

remove_folder() {
  begin_step remove "$1" || return 0
  stop_at_links "$1"
  uninterrupted rmdir "./$1" || stop "$1 couldn't be removed"
}
