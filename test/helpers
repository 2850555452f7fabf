# What the scripts share. This has no #! line, so it isn't run as a test.

# Runs the program on the description from standard input, for at most $time_limit seconds.
run() {
  cat > in.tables
  timeout "$time_limit" "$PROGRAM" in.tables --out out > summary || {
    echo "exit code $? for:"
    cat in.tables
    exit 1
  }
}
