import ./lesson { Lesson }
import ./notation

fn ending(example: Example) -> Text {
  var lesson = Lesson.new(example.program)
  lesson.skip_to_end()
  if lesson.solver.clash() is some(clash) {
    return if clash.outcome is :different_shapes { "clash" } else { "contains itself" }
  }

  notation.solved(lesson.solver.graph, lesson.program.whole())
}

test ending {
  :separate_uses  => "(Int, Bool)"
  :compose        => "(?7 -> ?8) -> (?3 -> ?7) -> ?3 -> ?8"
  :map            => "[Bool]"
  :distant_clash  => "clash"
  :mixed_list     => "clash"
  :parameter      => "clash"
  :partly_general => "?1 -> ((?1, Int), (?1, Bool))"
  :self_call      => "contains itself"
  :given          => "[Int]"
}
