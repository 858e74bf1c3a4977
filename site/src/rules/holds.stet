// The robot never sets out for a cartridge that's on hold, and no hold keeps an empty drive from an
// overdue request. That a hold loses no request is in waiting.stet, and that it lasts in jobs.stet.
part of rules

// The robot doesn't set out for a cartridge of old files that's on hold.
pub spec fn respects_holds(before: Plant, after: Plant) -> Bool {
  if after.robot.errand is :loading(load) and after.robot.errand != before.robot.errand {
    load.cartridge >= archive_count or is_worth_fetching(before, load.cartridge)
  } else {
    true
  }
}

// Holds don't count, or a job that isn't held wants the cartridge, or a request for it is rushed or
// past the limit.
pub spec fn is_worth_fetching(plant: Plant, cartridge: Cartridge) -> Bool {
  plant.policy.reading_order == :arrival
    or has_unheld_job(plant.queue.jobs, cartridge)
    or any request in plant.queue.requests {
      request.file.cartridge == cartridge
        and (request.is_cartridge_rushed or is_overdue(plant, request))
    }
}

// The planner calls a cartridge "On hold" just when it isn't worth fetching and isn't on its way.
// It has no plant to look at, so this says so in terms of what it's given.
pub spec fn is_on_hold(
  queue: Queue,
  policy: Policy,
  situation: Situation,
  cartridge: Cartridge,
) -> Bool {
  policy.reading_order != :arrival
    and situation.coming != cartridge
    and not has_unheld_job(queue.jobs, cartridge)
    and every request in queue.requests {
      request.file.cartridge != cartridge
        or (not request.is_cartridge_rushed
          and situation.now <= request.asked_at + situation.waiting_limit)
    }
}

// An enabled drive is empty, and an overdue request's cartridge is in its slot with none before it.
// `dispatch.next_errand` claims that it then chooses a load, whatever is held.
pub spec fn owes_load(plant: Plant) -> Bool {
  (any drive in plant.drives { drive.is_enabled and drive.phase == :empty })
    and any request in plant.queue.requests {
      is_overdue(plant, request)
        and plant.library.is_shelved(request.file.cartridge)
        and has_waited_longest(plant, request.file.cartridge)
    }
}
