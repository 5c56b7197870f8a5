// The largest rush, with 500 ten-year jars at once. It's too slow for the gate, whose build has
// less optimization. Run it from the project's top:
//
//     stet build && stet build slow/full_rush.stet --dev -o tmp/full_rush
//     DATA=$(mktemp -d) PROGRAM=$PWD/tmp/main PORT=8098 URL=http://127.0.0.1:8098 tmp/full_rush
import ../test/rush

fn main() { rush.play(students: 500) }
