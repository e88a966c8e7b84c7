# What the scripts that use a real browser share. They read it with `.`, and it has no #! line, so
# that it isn't run as a test itself.

# Ends the script as one that can't run on this machine, and says why.
skip() {
  echo "$1" > "$SKIP_FILE"
  exit 0
}

# Opens a page in Chromium, and fails unless its own script leaves this text in it.
expect_page_says() {
  page=$1
  expected=$2
  timeout 120 chromium --headless --no-sandbox --disable-gpu --user-data-dir="$PWD/profile" \
    --dump-dom "file://$PWD/$page" > measured 2> log || { cat log; exit 1; }
  grep -qF -- "$expected" measured || { tail -c 2000 measured; exit 1; }
}

command -v chromium > /dev/null || skip "chromium isn't installed"
