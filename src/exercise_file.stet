// The file that a teacher hands out to every school.
import json { Json }
import ./exercise { Exercise }
import ./workloads

// `workloads` is the version of the workloads that the exercise's reference times are for.
data ExerciseFile { workloads: Int, exercise: Exercise }

ExerciseFile is Json { is_saved = true }

pub data Unusable { reason: Text }

pub fn encode(exercise: Exercise) -> Text {
  json.pretty(json.encode(ExerciseFile { workloads: workloads.version, exercise })) + "\n"
}

pub fn decode(source: [u8]) -> Exercise {
  file = json.decode_saved<ExerciseFile>(source) catch e { fail Unusable { reason: "{e}" } }
  if file.workloads != workloads.version {
    fail Unusable {
      reason: "it was made with other workloads, so the teacher has to make it again",
    }
  }

  file.exercise
}
