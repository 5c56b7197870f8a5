// The largest experiment, with 500 ten-year jars. It's too slow for the gate, whose build has less
// optimization. Run it from the project's top:
//
//     stet build && stet build slow/full_backlog.stet --dev -o tmp/full_backlog
//     DATA=$(mktemp -d) PROGRAM=$PWD/tmp/main PORT=8098 URL=http://127.0.0.1:8098 tmp/full_backlog
import ../test/backlog

fn main() { backlog.play(students: 500) }
