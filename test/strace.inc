# Scripts include this, and call needs_strace before they rely on it.

# Skips the rest of the script unless strace can inject that fault, or by default a delay.
needs_strace() {
  if ! strace -o /dev/null -e "inject=${1:-fsync:delay_exit=1}" true 2> /dev/null; then
    echo "strace can't delay or fail system calls here" > "$SKIP_FILE"
    exit 0
  fi
}
