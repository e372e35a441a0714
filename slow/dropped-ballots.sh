#!/bin/sh
# Checks that the proofs cover all that a node does with a message. It makes one edit at a time to a
# copy of the program, each of which loses a ballot or its counts, and `stet prove` has to reject it.
# Run it after moving that code or its claims.
set -eu

project=$(cd "$(dirname "$0")/.." && pwd)
copy=$(mktemp -d)
trap 'rm -rf "$copy"' EXIT
cd "$copy"
cp -R "$project/src" "$project/proofs" "$project/package.stet" .
stet prove > log 2>&1 || { cat log; exit 1; }
missed=0

# Chooses the file, and the line in it, before which the next edits go.
before() {
  file=$1 line=$2
  test "$(grep -cF "$line" "$file")" -eq 1 || { echo "$file doesn't have one \`$line\`"; exit 1; }
}

# Takes what the edit does, and its code.
try_edit() {
  line=$line code=$2 awk '
    index($0, ENVIRON["line"]) { match($0, /^ */); print substr($0, 1, RLENGTH) ENVIRON["code"] }
    { print }' "$project/$file" > "$file"
  stet check --fix > log 2>&1 || { cat log; exit 1; }
  status=0
  stet prove --time-limit none > log 2>&1 || status=$?
  case $status in
    0) echo "ACCEPTED: $1"; missed=1 ;;
    3 | 7) echo "rejected: $1"; tail -n 1 log ;;  # It compiles, but some claim isn't proved.
    *) cat log; exit 1 ;;
  esac
  cp "$project/$file" "$file"
}

drop='{ @phase = :idle }'

before src/node.stet 'has_taken_over = @take_over(message)'
try_edit "drops it on a prepare with no cab" "if message is :prepare(_, none) and from != @id $drop"
try_edit "drops it on a promise" "if message is :promise(_, _) $drop"
try_edit "drops it on an acceptance" "if message is :accepted(_) $drop"
try_edit "forgets its promises on an inquiry" 'if message is :inquire and @phase is :preparing(had) {
    @phase = :preparing(Promises { ballot: had.ballot })
  }'
try_edit "forgets its acceptances" 'if edit @phase is :accepting(votes) { votes.from.clear() }'

before src/node.stet 'outgoing = @respond(from, message)'
try_edit "drops it before responding, when it's about to propose" \
  "if has_taken_over and @takeovers > @node_count and not @saved.has_proposed_since_retry $drop"

before src/node.stet '@rival_round = max(@rival_round, promised.round)'
try_edit "pauses it on a refusal" 'if @phase is :preparing(_) { @phase = :paused }'

before src/node.stet 'Reaction { outgoing, follow_up: if has_taken_over'
try_edit "drops it after responding" "if message is :inquire $drop"

before src/node.stet 'if @takeovers <= @node_count or @saved.has_proposed_since_retry'
try_edit "drops it on a takeover, without proposing" "if @takeovers == 1 $drop"

before src/node.stet '@propose(try @saved.wanted)'
try_edit "pauses the ballot that it has just proposed" \
  'if @phase is :paused { sent = @propose(try @saved.wanted); @phase = :paused; return sent }'

before src/agreement.stet 'node.receive(packet.from, packet.message)'
try_edit "restarts on an inquiry" \
  'if packet.message is :inquire { node = Node(node.id, node.node_count, node.saved) }'

exit "$missed"
