import ./fixtures { dual_writer, legacy }

const switched = Use { reads: :new_only, writes: :both }
const finished = Use { reads: :new_only, writes: :new_only }

test "an instance that uses neither column is never in the way" {
  (stage, bystander) = (each(Stage.all), Use { reads: :neither, writes: :neither })
  expect stage.admits(bystander) and stage.objection(bystander) is none
}

test "an instance that's one step behind is admitted, and blocks" {
  (stage, use, why) = each(
    (Stage.awaiting_writers, legacy, Objection.writes_only_old),
    (Stage.switching_readers, dual_writer, Objection.still_reads_old),
    (Stage.releasing_writers, switched, Objection.still_writes_old),
  )

  expect stage.admits(use) and stage.objection(use) == why
}

test "an instance that's too far behind or ahead is refused" {
  expect not Stage.copying.admits(each(switched, finished))
  expect not Stage.switching_readers.admits(each(legacy, finished))
  expect not Stage.releasing_writers.admits(each(legacy, dual_writer))
  expect not each(Stage.dropping, Stage.done).admits(each(legacy, dual_writer, switched))
}
