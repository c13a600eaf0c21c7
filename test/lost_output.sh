#!/bin/sh
# A plan that couldn't be written mustn't pass for one that was.
if [ ! -c /dev/full ]; then
    echo "there's no /dev/full" > "$SKIP_FILE"
    exit 0
fi

printf 'packs: 1\nchange: 1m\ncross: 1m\n|A 4m|\nAda|=L  |\n' | "$PROGRAM" > /dev/full 2> errors
[ $? -eq 3 ] && grep -q "^micswap: the plan wasn't all written" errors
