// Why a request was refused. A refused request changes nothing.
pub table Refusal | explanation: Str {
  unknown_command | "that isn't a command"
  bad_arguments   | "an argument is missing, unknown, repeated or out of range"
  no_such_lane    | "there's no lane with that number"
  no_such_event   | "there's no event with that number"
  no_entry        | "the lane isn't set for entry"
  out_of_service  | "the lane has a fault"
  evacuating      | "nobody may enter during an evacuation"
  too_many_grants | "the lane has too many pending grants"
  venue_full      | "the venue has no places left"
  queue_full      | "the lane's queue has no room for that many"
  crowd_full      | "there's no room for that many ticket holders"
  real_clock      | "STEP needs a server that was started with --clock manual"
}
