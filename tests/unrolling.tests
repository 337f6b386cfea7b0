// However a step gets to a repeat's passes, they have to do just what they would if written out.
import lockstep { Rules }
import ./generator { Generator }
import ./helpers { Name, Sample, attempt, rules, start }
import ./rewriting { map_parts }

fn unrolled(program: Sample) -> Sample {
  piece = map_parts(program, unrolled)
  if piece is :repeat(count, body) { :sequence(List.filled(count, body)) } else { piece }
}

// The order of the values shows in the result, as it can in a sum of floats.
fn merge_in_order(_name: Name, a: Int, b: Int) -> Int? { (3 * a + b) % 97 }

test "a repeat does what its passes would in a sequence, down to the order of a merge" (seed: u32) {
  var generator = Generator.new(seed)
  in_order = Rules { ..rules(), merge: merge_in_order }
  for _ in 0..20 {
    program = generator.looping_program()
    var looping = start(program), written_out = start(unrolled(program))
    for _ in 0..4 {
      inputs = generator.inputs()
      expect attempt(edit looping, inputs, in_order) == attempt(edit written_out, inputs, in_order)
    }
  }
}
