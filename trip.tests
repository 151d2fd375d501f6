fn message(failure: TripError) -> Text { "{failure}" }

test message {
  :no_such_node(-1)                       => "the town has no node -1"
  :too_many_errands                       => "a trip can have at most 64 errands"
  :repeated_errand("cash")                => "the errand \"cash\" is listed twice"
  :unknown_errand("cash")                 => "a condition names \"cash\", which isn't one of the errands"
  :circular_order(["a"])                  => "the order goes in a circle: a before a"
  :circular_order(["a", "b"])             => "the order goes in a circle: a before b before a"
  :unreachable_end                        => "no roads lead from the start to the end"
  :unreachable_errands(["mail"])          => "no reachable place offers mail"
  :unreachable_errands(["mail", "bread"]) => "no reachable place offers mail or bread"
  :conflicting_errands(["a", "b"])        => "no one route can do a and b in a permitted order"
  :conflicting_errands(["a", "b", "c"])   => "no one route can do a and b and c in a permitted order"
  :missed_deadline(110)                   => "even with no errands, the trip would end at 110"
  :no_time_for_any(["a"])                 => "there's no time for a"
  :no_time_for_any(["a", "b"])            => "there's no time for a or b"
  :no_time_for_all(["a", "b"])            => "there's no time to do a and b on one trip"
}
