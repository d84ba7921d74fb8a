# What the scripts in this folder share. Each starts in an empty folder, and finds the built program
# in $PROGRAM.

# Runs a command on the database db.
on_db() { "$PROGRAM" db "$@"; }

# Runs a command on the database that comes first, and discards what it prints.
quietly() { "$PROGRAM" "$@" > /dev/null; }

# Takes a table of db and a condition. Saves what explain prints in the file explanation, and leaves
# the figures for the whole condition in $estimate and $actual.
explain() {
  on_db explain "$1" "$2" > explanation
  sed -n 4p explanation | tr -d , > figures
  read -r estimate actual _ < figures
}

# These three check the last explanation.
expect_actual() { [ "$actual" = "$1" ] || reject_explanation "a true count of $1"; }

expect_estimate_between() {
  [ "$estimate" -ge "$1" ] && [ "$estimate" -le "$2" ] \
    || reject_explanation "an estimate from $1 to $2"
}

expect_explanation_has() { grep -qF -- "$1" explanation || reject_explanation "'$1'"; }

reject_explanation() { echo "expected $1, but got:"; cat explanation; exit 1; }
