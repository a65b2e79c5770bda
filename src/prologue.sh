# A shell reads its file as it goes, and that may be cut short or replaced at any time. So this
# block, which is read whole before any of it runs, checks a copy and runs the rest from that.
{
  set -u

  refuse() {
    echo "Nothing was changed: $1" >&2
    exit 1
  }

  # Ctrl-C reaches every process of the script, and a subshell doesn't keep its parent's handler. So
  # each $(...) that runs once the steps have begun starts with this, or it could die and seem to
  # give an empty answer. Use it only in a subshell, since the script itself has to notice.
  ignore_interrupts() { trap '' INT TERM; }

  case $0 in /*) script=$0 ;; *) script=$PWD/$0 ;; esac
  [ -f "$script" ] || refuse "$name has to be run from its file"
  [ ! -L "$script" ] || script=$(readlink -f "$script") || refuse "$name can't find its own folder"

  # The # gets a line of its own only if the file ends in a line break.
  read_file() { cat "$script" && echo '#'; }
  script_copy=$(read_file)
  print_copy() { printf '%s\n' "$script_copy"; }

  # No line of this file but a step may begin with one of these words and a space.
  step_lines() { print_copy | LC_ALL=C grep -E '^(make_folder|move|remove_folder) '; }
  [ $(step_lines | wc -l) -eq "$step_count" ] && [ "$(print_copy | tail -n 1)" = '#' ] ||
    refuse "this copy of $name is incomplete"

  # The copy has to be of the script that the shell began, and not of two files, half and half.
  checksum=$(print_copy | cksum)
  is_unchanged() { [ "$(ignore_interrupts; read_file | cksum)" = "$checksum" ]; }
  print_copy | LC_ALL=C grep -Fx "is_undo=$is_undo record_name=$record_name" >/dev/null &&
    is_unchanged || refuse "$name is damaged, or changed as it started"

  # The rest is what follows the first line that begins with }. That has to be this block's last, so
  # any other } above it has to be indented, or in the middle of a line.
  block_end=$(printf '\n}')
  eval "${script_copy#*"$block_end"}"
  exit
}

# ---- Helpers

exists() { [ -e "./$1" ] || [ -L "./$1" ]; }
is_folder() { [ -d "./$1" ] && [ ! -L "./$1" ]; }

# Some awks fail if standard error is closed.
run_awk() { LC_ALL=C awk "$@" 2>/dev/null; }

uninterrupted() (
  ignore_interrupts
  exec "$@"
)

# A control character in a name could rewrite the screen, so it's shown as a question mark.
say() {
  case $1 in
    *[[:cntrl:]]*) printf '%s\n' "$1" | LC_ALL=C tr '\001-\011\013-\037\177' '[?*]' ;;
    *) printf '%s\n' "$1" ;;
  esac
}

# GNU's stat, or else BSD's. It's tried on the top folder, which is sure to exist.
choose_stat() {
  if stat -c %i . >/dev/null 2>&1; then
    describe_top() { LC_ALL=C stat -c '%.9W %d:%i' .; }
    permissions() { stat -c '%a %u %g' "./$1"; }
  else
    describe_top() { LC_ALL=C stat -f '%FB %d:%i' .; }
    permissions() { stat -f '%Op %u %g' "./$1" | sed 's/^40*\([0-7]\)/\1/'; }
  fi
}

# Two runs at once would both find that it's their turn. The lock ends with the script.
lock_top() {
  { command exec 4<.; } 2>/dev/null || return 0
  flock -n 4 2>/dev/null
  [ $? -ne 1 ] || refuse "another script is running on this folder"
}

# ---- Counting steps
# How far a run has got is in two numbers.
#   in_effect  How many of the plan's steps are in effect on the drive. The record keeps this.
#   step       Which of this script's own steps it has reached. It passes over those before `first`.
if "$is_undo"; then plan_name=$opposite; else plan_name=$name; fi

# Given either script's name and a number, sets `count`. From how many of the plan's steps are in
# effect, it gives how many of that script's count as taken, and the other way round too. It doesn't
# print its answer, since that would take a subshell at every step.
recount() {
  if [ "$1" = "$plan_name" ]; then count=$2; else count=$((step_count - $2)); fi
}

# ---- Ways to stop
#   usage              The arguments are wrong. It exits with 2, and all the others with 1.
#   refuse             It's too soon to say where the drive is. This one is in the opening block.
#   stop_at_start      This run has taken no step, so it gives the record's count.
#   stop               The step that it has reached can't be taken.
#   stop_after_step    The step was taken, but something went wrong.
#   stop_if_half_done  A move has left both of its paths, so no command would be safe.

usage() {
  echo "usage: sh $name TOP_FOLDER [FIRST_STEP]" >&2
  exit 2
}

# Ends a run that has taken no step, with the reason if there's one. FIRST_STEP may be wrong, so
# only the record says where the drive is.
stop_at_start() {
  [ $# -eq 0 ] || say "$1" >&2
  case $in_effect/$step_count in
    0/1) progress="0 of 1 step is" ;;
    1/1) progress="1 of 1 step is" ;;
    1/*) progress="1 of $step_count steps is" ;;
    "$step_count"/*) progress="all $step_count steps are" ;;
    *) progress="$in_effect of $step_count steps are" ;;
  esac

  echo "Nothing was changed: $progress in effect on this folder, by the record beside $name." >&2
  if "$is_undo" && [ "$in_effect" -eq 0 ]; then
    advise "$opposite" "$name"
  else
    advise "$name" "$opposite"
  fi

  echo "If the record is wrong or missing, giving FIRST_STEP overrides it." >&2
  exit 1
}

stop() {
  note steps "$in_effect"
  reason="Stopped before step $step of $step_count: $1"
  [ "$step" -gt "$first" ] || stop_at_start "$reason"
  say "$reason" >&2
  advise "$name" "$opposite"
  exit 1
}

stop_after_step() {
  say "Stopped after step $step of $step_count: $1" >&2
  advise "$name" "$opposite"
  exit 1
}

# Between file systems, mv copies and then removes, so either path may be the only whole one. The
# note of the attempt has to stay the latest, for later runs to find.
stop_if_half_done() {
  exists "$1" && exists "$2" || return 0
  say "A step is half done: $1 was being moved to $2, and both are on the drive."
  echo "Warning: files may be missing or cut short in one. Compare them before removing either."
  say "Neither script will run until only one is left. The step counts as taken if that's $2."
  exit 1
} >&2

# Given a label and a script, prints the command for that script's next step, if it has any left.
offer() {
  recount "$2" "$in_effect"
  [ "$count" -eq "$step_count" ] || echo "$1: sh $2 TOP_FOLDER $((count + 1))"
}

# Given the script to carry on with, and the one to go back with.
advise() {
  offer "To carry on" "$1"
  offer "To go back" "$2"
  [ ! -f "$script" ] || is_unchanged ||
    echo "Warning: $name has changed since this run began. Restore it before you run it again."
} >&2

# ---- The record
# A plan and its undo add notes to one file, and the latest on a subject counts.
#   steps N                       N of the plan's steps are in effect.
#   steps N M ACTION PATH         A step has begun. N are in effect if PATH exists, and M if not.
#                                 A move's PATH is followed by /./ and its new path.
#   removed N MODE OWNER GROUP L  What the folder was like when the plan's step N removed it. L is 1
#                                 if it had an access list, and 0 if not.
# A note begins with the top folder's time of birth, its device and file numbers, and a checksum of
# its path. It ends in //, which no path has, so that one that was half written is passed over.
record=${script%/*}/$record_name

note() { printf '\n%s %s //' "$top_id" "$*" 2>/dev/null >&3; }

# Prints this top folder's notes of one kind. A folder's path changes when it's renamed, and its
# numbers may when it's mounted again, so either will do. Its birth tells it from a later folder.
notes() {
  [ ! -e "$record" ] || run_awk -v id="$top_id" -v kind="$1" '
    BEGIN { split(id, top) }
    $1 "" == top[1] && ($2 == top[2] || $3 == top[3]) && $4 == kind && sub(/ \/\/$/, "") {
      sub(/^[^ ]+ [^ ]+ [^ ]+ [^ ]+ /, "")
      print
    }' "$record"
}

# Sets `top_id`, which begins each of this top folder's notes.
identify_top() {
  top_id=$(describe_top) && top_id="$top_id $(pwd -P | cksum | tr ' ' :)"
}

is_record_a_file_or_missing() {
  [ ! -L "$record" ] && { [ ! -e "$record" ] || [ -f "$record" ]; }
}

# Sets `in_effect` by the latest note of steps.
load_progress() {
  latest=$(notes steps) || return 1
  latest=$(printf '%s\n' "$latest" | tail -n 1)
  unfinished_action=
  case $latest in
    *' '*) judge_attempt "$latest" ;;
    *) in_effect=${latest:-0} ;;
  esac

  case $in_effect in '' | *[!0-9]*) return 1 ;; esac
}

# Given "N M ACTION PATH" for a step that an earlier run began, asks the drive if it was taken. If
# its path is there, it may have been left half done, so the `unfinished_` variables describe it.
judge_attempt() {
  rest=$1
  if_there=${rest%% *}   rest=${rest#* }
  if_missing=${rest%% *} rest=${rest#* }
  action=${rest%% *}     rest=${rest#* }
  unfinished_path=${rest%%/./*} unfinished_new_path=${rest#*/./}

  if exists "$unfinished_path"; then
    in_effect=$if_there unfinished_action=$action
  else
    in_effect=$if_missing
  fi
}

# Sets removed_N for each N, for `recall`. Nothing but digits and spaces gets to eval.
load_removals() {
  removals=$(notes removed) || return 1
  eval "$(printf '%s\n' "$removals" | sed -n 's/^\([0-9][0-9]*\) \([0-9 ]*\)$/removed_\1="\2"/p')"
}

# Sets `removal` to "MODE OWNER GROUP L" for the folder that this step of the plan removed, and a
# variable to each part. Fails if the record doesn't say.
recall() {
  eval "removal=\${removed_$1-}"
  set -- $removal
  old_mode=${1-} old_owner=${2-} old_group=${3-} had_list=${4-}
  [ -n "$had_list" ]
}

# It stays open, since a step may move the folder that it's in.
open_record() { { command exec 3>>"$record"; } 2>/dev/null && note steps "$in_effect"; }

note_or_stop() { note "$@" || stop "its record, $record_name, can't be written"; }

# Given an action, and the path that it makes or takes away. After a kill, that shows what happened.
# A move gives its new path too.
note_attempt() {
  recount "$name" "$step"
  if exists "$2"; then counts="$in_effect $count"; else counts="$count $in_effect"; fi
  note_or_stop steps "$counts" "$1" "$2${3+/./$3}"
}

# If this can't be written, the note of the attempt does as well.
note_success() {
  recount "$name" "$step"
  in_effect=$count
  note steps "$in_effect" || :
}

# ---- Capitals
# Reading a folder at each step would be slow, so the steps are first followed on paper, and each
# folder that they put something in is read once. A step may move a folder, so here each goes by the
# path that it has at the start. The stages pass on lines of KIND/STEP/FOLDER/NAME/.

# Two lines for each step that's to be taken: the path that it takes away, and the one it makes.
step_paths() (
  make_folder() { printf '\n%s\n' "$1"; }
  move() { printf '%s\n%s\n' "$1" "$2"; }
  remove_folder() { printf '%s\n\n' "$1"; }
  eval "$(step_lines | tail -n "+$first")"
)

# Says what leaves each folder and what arrives, and asks for a folder before its first arrival.
follow_steps() {
  run_awk -v step="$first" -v step_count="$step_count" '
    function origin(at) { return (at in arrived) ? arrived[at] : at }

    # This sets folder too.
    function place(path,    names, count, i) {
      count = split(path, names, "/")
      folder = "."
      for (i = 1; i < count; i++) folder = origin(folder "/" names[i])
      return folder "/" names[count]
    }

    NR % 2 { from = $0; next }
    { item = "made" step }
    from != "" {
      at = place(from)
      item = origin(at)
      delete arrived[at]
      print "leaves/" step "/" at "/"
    }
    $0 != "" {
      at = place($0)
      arrived[at] = item
      if (folder !~ /^made/ && !asked[folder]++) print "read//" folder
      print "arrives/" step "/" at "/"
    }
    { step++ }
    END { if (step > step_count) print "end////" }'
}

read_folders() (
  LC_ALL=C
  while IFS= read -r line; do
    case $line in
      read//*) printf 'holds//%s/\n' "${line#read//}"/* "${line#read//}"/.* ;;
      *) printf '%s\n' "$line" ;;
    esac
  done
)

# Prints STEP/NAME for the first step that meets such a name, or 0/. Fails if a stage before it did.
first_collision() {
  run_awk -F / '
    NF < 5 || $NF != "" { next }  # part of a name that has a line break
    $1 == "end" { is_complete = 1; next }
    {
      name = $(NF - 1) ""
      folder = substr($0, length($1 $2) + 3, length($0) - length($1 $2 name) - 3)
      key = folder tolower(name)
    }
    $1 == "holds" { held[key] = held[key] name "/" }
    $1 == "leaves" { has_left[folder name] = 1 }
    $1 == "arrives" && found == "" && (key in held) {
      for (i = split(held[key], others, "/") - 1; i > 0; i--)
        if (others[i] != name && !((folder others[i]) in has_left)) found = $2 "/" others[i]
    }
    END {
      if (!is_complete) exit 1
      print (found == "" ? "0/" : found)
    }'
}

# ---- Permissions

# ls marks one with a +. If ls fails, it's safer to suppose that there is one.
has_access_list() {
  case $(ignore_interrupts; LC_ALL=C ls -ld "./$1") in ??????????+* | '') ;; *) return 1 ;; esac
}

# Given a folder that has been made again, and the step of the plan that removed it.
restore_permissions() {
  if recall "$2"; then set_recalled_permissions "$1"; else keep_default_permissions "$1"; fi
}

keep_default_permissions() {
  say "Warning: $1 has default permissions, since the record doesn't say what it had" >&2
  has_access_list "$1" && uninterrupted chmod go-rwx "./$1" || return 0
  say "Warning: $1 inherits an access list, so it's closed to its group and others" >&2
}

# A mode's group digit is the most that an access list may give, so with no list or another, it
# could let in someone new.
set_recalled_permissions() {
  mode=$old_mode
  if [ "$had_list" = 1 ] || has_access_list "$1"; then
    mode=$((mode / 100 * 100))  # The last two digits become 0.
    say "Warning: $1 had mode $old_mode, but is closed to its group and others, since it had or \
inherits an access list" >&2
  fi

  # It takes five digits to clear a setgid bit that was inherited. A drive may ignore any of this.
  {
    uninterrupted chown -h "$old_owner:$old_group" "./$1" ||
      uninterrupted chgrp -h "$old_group" "./$1"
    uninterrupted chmod "0000$mode" "./$1"
  } 2>/dev/null
  [ "$(ignore_interrupts; permissions "$1")" = "$mode $old_owner $old_group" ] ||
    say "Warning: $1 had mode $old_mode, owner $old_owner and group $old_group, and they couldn't \
all be set" >&2
}

# ---- Taking steps

# Fails for a step that comes before FIRST_STEP.
begin_step() {
  step=$((step + 1))
  [ "$step" -ge "$first" ] || return 1
  ! "$is_interrupted" || stop "it was interrupted"
  say "$step: $*" 2>/dev/null || :
}

# A link in place of a folder would lead the step somewhere else, perhaps off the drive.
check_for_links() {
  for above in "$@"; do
    while [ "${above%/*}" != "$above" ]; do
      above=${above%/*}
      [ ! -L "./$above" ] || stop "$above is a link, and not a folder"
    done
  done
}

check_capitals() {
  [ "$step" -ne "${collision%%/*}" ] ||
    stop "$1 would collide with ${1%"${1##*/}"}${collision#*/}, which differs only in capitals"
}

move() {
  begin_step move "$1" to "$2" || return 0
  check_for_links "$1" "$2"
  exists "$1" || stop "$1 doesn't exist"
  check_capitals "$2"
  ! exists "$2" || stop "$2 already exists"
  note_attempt move "$1" "$2"
  uninterrupted mv -n "./$1" "./$2" && ! exists "$1" || judge_failed_move "$1" "$2"
  note_success
}

judge_failed_move() {
  stop_if_half_done "$1" "$2"
  exists "$2" || stop "$1 couldn't be moved"
  note_success
  stop_after_step "$1 is now $2, but mv reported a failure"
}

make_folder() {
  begin_step make "$1" || return 0
  check_for_links "$1"
  check_capitals "$1"
  if "$is_undo"; then
    remake_folder "$1"
  else
    note_attempt make "$1"
    uninterrupted mkdir "./$1" || stop "$1 couldn't be made"
  fi

  note_success
}

# It's private until it has its owner and group, so that its mode lets nobody else in.
remake_folder() {
  ! exists "$1" || stop "$1 couldn't be made, since it already exists"

  # This step reverses the plan's next one after those that it leaves in effect.
  recount "$name" "$step"
  removing_step=$((count + 1))
  recall "$removing_step"
  note_attempt remake "$1"
  uninterrupted mkdir ${removal:+-m 700} "./$1" || stop "$1 couldn't be made"
  restore_permissions "$1" "$removing_step"
}

remove_folder() {
  begin_step remove "$1" || return 0
  check_for_links "$1"
  if ! "$is_undo"; then
    had=$(ignore_interrupts; permissions "$1") || stop "$1 couldn't be removed"
    if has_access_list "$1"; then had="$had 1"; else had="$had 0"; fi
    note_or_stop removed "$step" "$had"
  fi

  note_attempt remove "$1"
  if ! uninterrupted rmdir "./$1"; then
    # This may be another folder than the one that an earlier run removed.
    "$is_undo" || { recall "$step"; note removed "$step" "$removal"; }
    stop "$1 couldn't be removed"
  fi

  note_success
}

# ---- The start of a run

[ $# -ge 1 ] && [ $# -le 2 ] && [ -d "$1" ] || usage
first=${2:-1}
case $first in '' | 0* | *[!0-9]*) usage ;; esac
[ "$first" -le "$step_count" ] || [ "$first" = 1 ] || usage

# Without -P and ./, cd reads some paths in a way of its own, and may end up in another folder.
case $1 in /*) cd -P "$1" ;; *) cd -P "./$1" ;; esac || exit 2
choose_stat

# After a hangup or a closed pipe, nobody might see where the script had stopped, so it goes on to
# the end. XFSZ would kill it for a record that's too large, with nothing said.
trap '' HUP PIPE XFSZ

lock_top
identify_top && is_record_a_file_or_missing && load_progress && load_removals ||
  refuse "its record, $record_name, can't be read or written"
[ "$unfinished_action" != move ] || stop_if_half_done "$unfinished_path" "$unfinished_new_path"

# It's this script's turn if none of its own steps counts as taken.
recount "$name" "$in_effect"
[ -n "${2-}" ] || [ "$count" -eq 0 ] || stop_at_start
collision=$(step_paths | follow_steps | read_folders | first_collision) ||
  stop_at_start "Stopped: $name couldn't look for names that differ only in capitals"
open_record ||
  stop_at_start "Stopped: its record, $record_name, can't be written in the folder that $name is in"
unset script_copy  # The more memory a shell has, the slower it starts each command.

# From here it stops only between steps, so that it can say how far it got.
step=0 is_interrupted=false
trap 'is_interrupted=true' INT TERM

# An undo was killed after it had made this folder, and perhaps before it had set its permissions.
if [ "$unfinished_action" = remake ] && is_folder "$unfinished_path"; then
  restore_permissions "$unfinished_path" $((in_effect + 1))
fi
