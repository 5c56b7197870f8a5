// The job that ends jars whose time is up, and the alarms that wake it.
part of state

fn State.set_alarm_for(edit self, class: Str, jar: Jar) {
  at = jar.ends_at() else return
  if @alarms.get(class) is some(alarm) and alarm.at <= at { return }
  @alarms.put(class, Alarm { at })
}

// Ends one of a class's jars whose time is up, if it has any, and sets its alarm for the next. Ten
// years take about 30 ms, and other changes wait for that, so this does only one.
pub fn State.answer_alarm(edit self, edit tx: Tx, class: Str) {
  if @next_to_end(class) is some((id, row)) {
    var jar = jar_in(row), log = List<Reading>()
    if jar.needs_ending(tx.now) {
      jar.end(tx.now, edit log)
      @save_jar(class, id, row.owner, jar, log)
    }
  }

  alarm = @alarms.get(class) else panic("an alarm that's due is there")
  (_, next) = @next_to_end(class) else return @alarms.remove(class)
  end = jar_in(next).ends_at() else panic("only jars that have yet to end are in the index")

  // `jobs.when_due` saves nothing if a step leaves its row's time as it was. So the alarm has to
  // move, even if the next jar's time was up at the same moment, as a whole class's is at `due`.
  @alarms.put(class, Alarm { at: max(end, alarm.at + 1ms) })
}

fn State.next_to_end(self, class: Str) -> (Text, Private<Jar>)? {
  (_, id) = try @jars.all_by(it => it.ending).under(class).limit(1).keys().first()
  (id, try @jars.get((class, id)))
}
