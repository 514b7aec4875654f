// Why a request was refused. The client gets "ERR" and the case's name.
pub type Rejection =
  | unknown_command
  | wrong_arguments  // There are too many or too few.
  | bad_name
  | bad_number  // It's malformed or out of range.
  | halted  // An earlier event on this connection was refused, and RESUME hasn't been sent since.
  | out_of_order  // The event is earlier than one that was already accepted.
  | maybe_repeat  // Another connection may just have sent the same event. Ask STATUS.
  | in_the_future
  | machine_exists
  | machine_busy  // It can't be retired while a job runs on it.
  | machine_retired
  | too_many_machines
  | too_many_groups
  | too_many_jobs
  | too_many_resizes
  | too_many_changes
  | job_too_large  // It asks for more of something than its machine has, or would have.
  | already_down
  | already_up
  | no_such_machine
  | no_such_job
  | job_running
  | job_ended     // A job's name is never used again, so a repeated event can't charge it twice.
  | empty_period  // No time has passed since the last marker.
  | no_such_period
