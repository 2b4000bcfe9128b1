// Why a request was refused. The client gets "ERR", the case's name and its explanation.

pub type Rejection = command | usage(form: Text) | value(field: Text) | conflict | stale | down

pub fn Rejection.describe(self) -> Text {
  match self {
    :command => "command there is no such command"
    :usage(form) => "usage {form}"
    :value(field) => "value the {field} is malformed or out of range"
    :conflict => "conflict this revision is already logged with other values"
    :stale => "stale a later revision is already logged"
    :down => "down the server couldn't do that, so send it again later"
  }
}
