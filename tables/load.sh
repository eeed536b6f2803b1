#!/bin/sh
# Sends the sample tables to a running board: tables/load.sh URL EDITORS_TOKEN
set -e
url=${1:?give the address of the board}
token=${2:?give the token of an editor}
cd "$(dirname "$0")"

put() {
  curl --silent --show-error --fail-with-body -X PUT "$url$1" --data-binary "@$2" \
    -H "Authorization: Bearer $token" -H "Content-Type: application/json"
}

for file in scripts/*.json endings/*.json; do put "/${file%.json}" "$file"; done
put /variations variations.json
