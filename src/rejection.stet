// Why a request was refused. The client gets "ERR", a word for programs and a sentence for people.

import ./amounts { Name, Second }
import ./entries { Revision }

pub type Rejection =
  | command
  | usage(form: Text)
  | value(field: Text)
  | no_unit(Name)
  | not_a_belt(Name)
  | not_a_vessel(Name)
  | no_meter(from: Name, to: Name)
  | off_belt(Name)
  | early
  | future
  | backward
  | conflict
  | stale(standing: Revision)
  | misfit(at: Second, place: Text)
  | busy
  | down

pub fn Rejection.describe(self) -> Text {
  match self {
    :command => "command there is no such command"
    :usage(form) => "usage {form}"
    :value(field) => "value the {field} is malformed or out of range"
    :no_unit(name) => "place the plant has no unit named {name}"
    :not_a_belt(name) => "place {name} isn't a belt"
    :not_a_vessel(name) => "place {name} isn't a bin or a tank"
    :no_meter(from, to) => "place there is no meter from {from} to {to}"
    :off_belt(name) => "place that's past the end of {name}"
    :early => "early that time is before the log begins"
    :future => "future that time hasn't come yet"
    :backward => "value that period ends before it begins"
    :conflict => "conflict this revision is already logged with other values"
    :stale(standing) => "stale revision {standing} is already logged"
    :misfit(at, place) =>
      "plant the plant's file lacks {place}, which was logged at {Moment.from_seconds(at)}"
    :busy => "busy too many samples are waiting, so send it again later"
    :down => "down the server couldn't do that, so send it again later"
  }
}
