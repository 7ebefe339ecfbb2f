# Written by manopts --bash, for Bash to source.

# Fills COMPREPLY from the page $1. If it's left empty, Bash completes file names.
_manopts() {
  local line=${COMP_LINE:0:COMP_POINT} found suggestions suggestion quote kept reply
  COMPREPLY=()
  found=$(command manopts --suggest "$line" -- "$1" < /dev/null) || return 0
  [[ $found ]] || return 0
  mapfile -t suggestions <<< "$found"
  _manopts_scan "$line"
  for suggestion in "${suggestions[@]}"; do
    # An argument follows a final = or colon, unless that colon is the option -: itself.
    if [[ $suggestion == *= || $suggestion == -?*: ]]; then compopt -o nospace; fi
    reply=${suggestion:kept}

    # 63 is the second Tab, which only lists the replies. Otherwise Bash types them as they are.
    if [[ ${COMP_TYPE-} != 63 ]]; then _manopts_escape; fi
    COMPREPLY+=("$reply")
  done

  if [[ ${COMP_TYPE-} == 9 ]]; then _manopts_end_at_whole_escape; fi
} 2> /dev/null

# Bash replaces only the end of the last word: what follows an open quote, or else a character such
# as = or a colon. This sets `quote` to any open quote, and `kept` to how many of the word's
# characters stay, not counting its quoting. It has to read a line as manopts does.
_manopts_scan() {
  local at char size=0 before_quote=0
  quote= kept=0
  for ((at = 0; at < ${#1}; at++)); do
    char=${1:at:1}
    if [[ $char == \\ && $quote != \' ]]; then
      at=$((at + 1))
      if [[ ${1:at:1} == $'\n' ]]; then continue; fi
      if [[ $quote && ${1:at:1} != [\$\`\"\\] ]]; then size=$((size + 1)); fi
      size=$((size + 1))
    elif [[ $char == "$quote" ]]; then
      quote=
    elif [[ ! $quote && $char == [\'\"] ]]; then
      quote=$char before_quote=$size
    elif [[ ! $quote && $char == [$' \t\n'] ]]; then
      size=0 kept=0
    else
      size=$((size + 1))
      if [[ ! $quote && ${COMP_WORDBREAKS-} == *"$char"* ]]; then
        # Bash replaces these two along with what follows them.
        if [[ $char == [@\$] ]]; then kept=$((size - 1)); else kept=$size; fi
      fi
    fi
  done

  if [[ $quote ]]; then kept=$before_quote; fi
}

# Puts a backslash before each character of `reply` that isn't known to be plain, and steps out of
# any open quote to do so.
_manopts_escape() {
  local special='[^[:alnum:]_+./:=-]' text=$reply at char
  if [[ $quote ]]; then special='[^[:alnum:]_+./:=?#@%~^-]'; fi
  if [[ $text && $text != *$special* ]]; then return; fi
  reply=
  for ((at = 0; at < ${#text}; at++)); do
    char=${text:at:1}
    if [[ $char == $special && $char == [[:ascii:]] ]]; then char=$quote\\$char$quote; fi
    reply+=$char
  done

  # Bash takes a quote at the start for the open one, and one at the end for the closing one. After
  # an empty reply, it would take the open one for both.
  if [[ ! $reply || $reply == "$quote"* ]]; then reply=$quote$reply; fi
  if [[ $reply == *"$quote" ]]; then reply+=$quote; fi
}

# Of several replies, Bash types the start that they share. For -\? and -\#, that would end in half
# an escape, so this adds a reply that stops short of it.
_manopts_end_at_whole_escape() {
  local shared=${COMPREPLY[0]} reply
  [[ ${#COMPREPLY[@]} -gt 1 && $shared == *\\* ]] || return 0
  for reply in "${COMPREPLY[@]}"; do
    while [[ $reply != "$shared"* ]]; do shared=${shared%?}; done
  done

  if [[ ${shared//\\\\/} == *\\ ]]; then COMPREPLY+=("${shared%"$quote"\\}"); fi
}
