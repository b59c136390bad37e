# For a script to source. It creates a program that adds the package, as a user would, and moves to
# that program's folder, which is removed when the script ends.
#
# $package is then the package's folder, and added.txt has what `stet add` printed.
package=$PWD
scratch=$(mktemp -d)
trap 'rm -rf "$scratch"' EXIT

stet new "$scratch/app" tool empty > /dev/null
cd "$scratch/app"
stet add "$package" local/intervaltree > added.txt
