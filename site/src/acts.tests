import ./flattery { meddle_in, up_to_the_opera }
import ./week

test "the ventures are told in order, and her finding the fox out comes after them" {
  today = week.replay(up_to_the_opera + meddle_in(:opera) + [:let_her_go]).today
  expect List.filled_by(3, number => act_of(today, number))
    == [:venture(Attempt { venture: :encore }), :discovery, :nothing]
  expect not as_far_as(today, 0).is_found_out and as_far_as(today, 1) == today
}

test "a quiet afternoon shows nothing" {
  expect act_of(week.replay([:let_her_go]).today, 0) == :nothing
}
