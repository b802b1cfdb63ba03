# What the scripts that use a million stories share. They read it with `.`, and it isn't a test.
export LC_ALL=C

# An awk function. Most of its scores are small, so there are many ties.
score_function='function random_score() { return int(1 / (rand() + 0.0001)) }'

# Creates the store db, from a batch that's left in the file adds. Story N is published at second
# 30 * N.
load_a_million() {
  awk "$score_function"' BEGIN {
    srand(1)
    for (n = 0; n < 1000000; n++) print "add", n, 30 * n, random_score()
  }' > adds
  "$PROGRAM" db init
  "$PROGRAM" db apply < adds
}

# Sorts lines that start with NUMBER TIME SCORE by rank.
rank() { sort -k3,3nr -k1,1n; }

pages_read() { "$PROGRAM" "$@" 2>&1 > /dev/null | sed 's/^pages read: //'; }

# Compares an answer of `top` with the first stories of its window in a ranked file.
# Arguments: that file, the window's start and end, how many stories to list, the most pages to
# read, and any more options for `top`.
compare() {
  ranked=$1 from=$2 before=$3 limit=$4 most_pages=$5
  shift 5
  awk -v from="$from" -v before="$before" -v limit="$limit" \
    '$2 >= from && $2 < before { print $1, $3; if (++listed == limit) exit }' "$ranked" > expected
  "$PROGRAM" db top --from "$from" --before "$before" -n "$limit" "$@" > answer 2> report
  cut -d ' ' -f 1,3 answer | cmp - expected
  echo "$ranked, $from to $before, top $limit: $(cat report), of at most $most_pages"
  test "$(sed 's/^pages read: //' report)" -le "$most_pages"
}
