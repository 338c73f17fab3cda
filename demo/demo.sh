#!/bin/bash
# Loads phrasebook.json into a new server, and has two children talk. It needs curl and jq.
set -euo pipefail
url=${URL:-http://127.0.0.1:8080}
book=$(dirname "$0")/phrasebook.json

# call TOKEN METHOD PATH [BODY]
call() {
  curl -sS --fail-with-body -X "$2" "$url$3" ${1:+-H "Authorization: Bearer $1"} ${4:+--json "$4"}
}

# enter PATH NAME PASSWORD prints a token.
enter() {
  call "" POST "$1" "$(jq -n --arg name "$2" --arg password "$3" '{$name, $password}')" | jq -r .token
}

admin=$(enter /login "$ADMIN_NAME" "$ADMIN_PASSWORD")
for duty in editor moderator; do call "$admin" PUT "/staff/$ADMIN_NAME/$duty"; done

jq -r '
  (.languages | to_entries[] | "/languages/\(.key) \(.value)"),
  (.entries[] | "/entries/\(.id)" as $path
    | "\($path) \(.entry)",
      (.wordings | to_entries[] | "\($path)/wordings/\(.key) \({forms: .value})"),
      "\($path)/approval")
' "$book" | while read -r path body; do call "$admin" PUT "$path" "$body"; done

# add_child GUARDIAN ANIMAL AGE LANGUAGE prints the child's id and token.
add_child() {
  added=$(call "$1" POST /children '{"password": "mango and pepper", "profile": {
    "nickname": {"entry": "brave", "parts": [{"entry": "'"$2"'"}]},
    "born": '"$(($(date -u +%Y) - $3))"', "languages": {"own": "'"$4"'", "fallback": "en"}}}')
  echo "$(jq -r .id <<< "$added") $(enter /login "$(jq -r .login <<< "$added")" "mango and pepper")"
}

funke=$(enter /join funke "a long password")
claire=$(enter /join claire "a long password")
read -r ade_id ade <<< "$(add_child "$funke" lion 11 yo)"
read -r leo_id leo <<< "$(add_child "$claire" cat 8 fr)"
call "$funke" PUT "/children/$ade_id/friends/$leo_id"
call "$claire" PUT "/children/$leo_id/friends/$ade_id"

for phrase in \
  '{"entry": "how-are-you"}' \
  '{"entry": "dancing", "parts": [{"entry": "some", "parts": [{"entry": "two"}, {"entry": "cat"}]}]}' \
  '{"entry": "you-are", "parts": [{"entry": "dragon"}]}' \
  '{"entry": "i-think", "parts": [{"entry": "you-are", "parts": [{"entry": "pig"}]}]}'
do
  call "$leo" POST /posts "$phrase" > /dev/null
done

show_feed() {
  echo "$1"
  call "$2" GET /feed | jq -r '.messages | reverse[] | "  [\(.language)] \(.text)"'
}

show_feed "Léo posts in French:" "$leo"
show_feed "Ade, who is older, reads in Yoruba, which has no word for a dragon yet:" "$ade"
call "$admin" POST /retired '{"all_of": [{"entry": "you-are", "parts": [{"entry": "pig"}]}]}' > /dev/null
show_feed "A moderator retires \"you are a pig\", and Ade now reads:" "$ade"
