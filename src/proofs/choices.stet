// Why moving, splitting and joining jobs keeps each change's stages in turn.
part of choices

spec fn is_renumbered(job: Job, now: Job, id: ChangeId, stage: Int, by: Int) -> Bool {
  if job is :stage(change, number) and change == id and number > stage {
    now is :stage(same, new_number) and same == id and new_number == number + by
  } else {
    now == job
  }
}

proof fn the_rest_can_follow(jobs: [Job], end: Int, head: [Job]) {
  require is_orderly(jobs), is_orderly(head), 0 <= end <= jobs.size
  require every job: Job { head.has(job) == jobs[..end].has(job) }
  claim is_orderly(head + jobs[end..])
}

proof fn splitting_is_orderly(
  before: [Job],
  after: [Job],
  position: Int,
  id: ChangeId,
  stage: Size,
) {
  require is_orderly(before), before.get(position) == Job.stage(id, stage)
  require after.size == before.size + 1
  require after[position + 1] is :stage(same, number) and same == id and number == stage + 1
  require every at, job in before {
    is_renumbered(job, after[if at <= position { at } else { at + 1 }], id, stage, 1)
  }

  claim is_orderly(after)
}

proof fn joining_is_orderly(before: [Job], after: [Job], position: Int, id: ChangeId, stage: Size) {
  require is_orderly(before), before.get(position - 1) == Job.stage(id, stage)
  require before.get(position) is some(:stage(same, number)) and same == id and number == stage + 1
  require after.size == before.size - 1
  require every at, job in after {
    is_renumbered(before[if at < position { at } else { at + 1 }], job, id, stage, -1)
  }

  claim is_orderly(after)
}
