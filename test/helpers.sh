# What the shell scripts here share. They read it with `.`.

# expect_refusal MESSAGE ARGUMENT... runs the program, which has to exit with 1 and say MESSAGE.
expect_refusal() {
  message=$1
  shift
  code=0
  "$PROGRAM" "$@" > out 2> err || code=$?
  if [ "$code" != 1 ] || ! grep -qF -- "$message" err; then
    echo "$*: expected exit code 1 and '$message', but got $code: $(cat err)"
    exit 1
  fi
}
