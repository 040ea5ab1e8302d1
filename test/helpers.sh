# What the scripts share. This has no #! line, so it isn't run as a test.
set -eu

scratch=$PWD

# Begins a check in an empty folder of its own, so that it can't read what another left. The last
# title that a failed script printed says which check failed.
check() {
  echo "$1"
  folder=$(mktemp -d "$scratch/check.XXXXXX")
  cd "$folder"
}

# Runs the program, which should print no maze and exit with the status that comes first. Its
# message is left in the file named error.
exits_with() {
  wanted=$1 status=0
  shift
  "$PROGRAM" "$@" > out 2> error || status=$?
  [ "$status" = "$wanted" ]
  [ ! -s out ]
}

# Each sheet in the folder $1 should end with the command $2, as an XML parser reads it.
sheets_have_command() {
  for name in plan key map; do
    shown=$(python3 -c "import sys, xml.etree.ElementTree as tree
print(''.join(tree.parse(sys.argv[1]).findall('.//{*}text')[-1].itertext()))" "$1/$name.svg")
    [ "$shown" = "$2" ]
  done
}
