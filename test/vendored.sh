#!/bin/sh
# Makes a service of README.md's first program, and checks that it prints what its comments show,
# both before and after it vendors its dependencies.
set -e

work=$(mktemp -d)
trap 'rm -rf "$work"' EXIT

# hosts.sh may be building hosts/go/lib at the same time, so this has a copy of its own.
mkdir "$work/package" "$work/service"
for file in hosts/go/*; do
  [ "$file" = hosts/go/lib ] || cp -R "$file" "$work/package"
done
stet build --lib c cropquestion.stet -o "$work/package/lib"

awk '/^```$/ && inside { exit } inside; /^```go$/ { inside = 1 }' README.md > "$work/service/main.go"
cd "$work/service"
sed -n 's|.*fmt\.Print.*// ||p' main.go > expected
go mod init service
go mod edit -require cropquestion@v0.0.0 -replace cropquestion=../package

check_service() {
  go build
  ./service > printed
  diff expected printed
  rm service
}

check_service
go mod vendor

# The copy has to be whole, including any file that only another platform or a later build reads.
diff -r -x '*_test.go' -x cmd -x go.mod ../package vendor/cropquestion

rm -r ../package
check_service
