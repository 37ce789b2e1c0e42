// Rations the log lines that a flood or an outage could repeat without end.
import system
import server/rate

// Each topic has an allowance of its own, so a flood of one can't hide another.
pub type Topic = failed_request | login | retried_mail | given_up_mail

const allowance = rate.Rate { name: "log lines", n: 10, per: 1m }

fn try_spend(topic: Topic) -> Bool { rate.spend(allowance, topic.name, 1) }

// Drops the line if its topic's allowance is used up.
pub fn write(topic: Topic, line: LogLine) {
  if try_spend(topic) { Log.line(line) }
}

// Provide this as `Log` around a library's call, to ration the lines that the library writes.
pub data RationedLog { topic: Topic }

pub RationedLog is Log {
  forward is_enabled

  fn line(self, line: LogLine) { write(@topic, line) }

  fn record(self, record: system.LogRecord) {
    if try_spend(@topic) { Log.record(record) }
  }
}
