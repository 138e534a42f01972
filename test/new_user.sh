# The other scripts source this. It has no #! line, so that it isn't run as a test itself.
#
# It makes an empty program, adds the package as README.md says to, and moves into that program's
# folder, which is removed when the script ends.
package=$PWD
scratch=$(mktemp -d)
trap 'rm -rf "$scratch"' EXIT
cd "$scratch"
stet new user tool empty
cd user
stet add "$package" me/thinknode
