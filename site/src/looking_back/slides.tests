import ../rules/samples { rival_sample, your_sample }
import ./histories { locked_in, slide, wager }
import ./scene { scenes_of }

fn first_slide(rivals: Slot?) -> Scene {
  var history = locked_in(your_sample, rival_sample)
  wager(edit history, [0; 3], [0; 3])
  slide(edit history, none, rivals)
  scenes_of(history)[2]
}

test "hindsight is of the rival's rows after its slide" {
  // The nine of clubs makes three nines, to beat the rival's two queens.
  expect best_slide(first_slide(none)) == Hindsight { choice: 9, better_by: 4 }

  // Once the rival has three queens, three nines are no use.
  expect best_slide(first_slide(1)) == Hindsight { choice: none, better_by: 0 }
}

test "a slide into a hidden gap is secret, even if that column turns next" {
  expect slide_in(first_slide(1), :rival) is some(Slide { from: 1, to: 11, is_secret: true, .. })
}
