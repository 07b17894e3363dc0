#!/bin/sh
# Makes a service of README.md's Go examples, and checks that it prints what README.md shows, both
# before and after it vendors its dependencies.
set -e

work=$(mktemp -d)
trap 'rm -rf "$work"' EXIT

# hosts.sh may be building hosts/go/lib at the same time, so this has a copy of its own.
mkdir "$work/package" "$work/service"
for file in hosts/go/*; do
  [ "$file" = hosts/go/lib ] || cp -R "$file" "$work/package"
done
stet build --lib c cropquestion.stet -o "$work/package/lib"

# The first example is a program, and the later ones go on from the end of its main.
awk '
  /^```/ { inside = ($0 == "```go"); is_main = 0; next }
  /^func main/ { is_main = 1 }
  inside && !(is_main && $0 == "}")
  END { print "}" }
' README.md > "$work/service/main.go"

# The program's output is in a block of text, and that of the later examples is in their comments.
awk '/^```/ { inside = ($0 == "```text"); next } inside' README.md > "$work/service/expected"
cd "$work/service"
sed -n 's|.*fmt\.Print.*// ||p' main.go >> expected
go mod init service
go mod edit -require cropquestion@v0.0.0 -replace cropquestion=../package

check_service() {
  go build
  ./service > printed
  diff expected printed
  rm service
}

check_service
go mod vendor

# The copy has to be whole, including any file that only another platform or a later build reads.
diff -r -x '*_test.go' -x cmd -x go.mod ../package vendor/cropquestion

rm -r ../package
check_service
