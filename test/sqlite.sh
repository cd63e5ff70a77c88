#!/bin/sh
# SQLite waits for a lock by sleeping and trying again, which is sound.
set -eu
. "$(dirname "$0")/helpers"

command -v sqlite3 > /dev/null || { echo "it needs sqlite3" > "$SKIP_FILE"; exit 0; }
cat > sqlite-exchange <<'END'
#!/bin/sh
sqlite="sqlite3 -init /dev/null $2/db"
case $1 in
  init) $sqlite 'pragma synchronous=off; create table t(n); insert into t values (0)' ;;
  show) $sqlite 'select n from t' ;;
  console) exec $sqlite -cmd '.timeout 60000' -cmd 'pragma synchronous=off' ;;
esac
END
chmod +x sqlite-exchange
exchange=./sqlite-exchange

steps ann 'begin immediate;' 'update t set n=n+1;' 'commit;'
cp ann bob
explore 0 --patience 2s ann bob
expect_output <<END
Serial outcome 1, from 6 schedules. Simplest: ann:3,bob:3
  2

ann was blocked by bob in 2 schedules.
bob was blocked by ann in 2 schedules.
Schedules: 20 in all, 6 tried, 14 impossible, 0 untried.
Every outcome matches a serial run.
END
