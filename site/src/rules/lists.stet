// The pasted texts, once they've been read.
import ../notation/crew_log { read_log_line }
import ../notation/lines { Line, read_lines }
import ../notation/office_names { Directory }
import ../notation/order { read_order_line }
import ../notation/plan { read_plan }
import ./building { Building, Office, Spot }
import ./descent { Descent }
import ./job { Job }

pub data Lists {
  building: Building,
  plan: List<Line<Office>>,
  order: List<Line<Spot>>,
  log: List<Line<Descent>>,
}

pub fn read_lists(job: Job) -> Lists {
  claim result.order.size == job.pasted.order.lines().size
  claim result.log.size == job.pasted.log.lines().size
  claim every i in 0..result.order.size { result.order[i].text == job.pasted.order.lines()[i] }
  claim every i in 0..result.log.size { result.log[i].text == job.pasted.log.lines()[i] }
  claim every line in result.order { job.order_origins.has_line(job.pasted.order, line.id) }
  claim every line in result.log { job.log_origins.has_line(job.pasted.log, line.id) }

  plan = read_plan(job.pasted.plan)
  building = plan.building
  directory = Directory(building.offices)
  order = read_lines(
    job.pasted.order,
    job.order_origins,
    job.adjustments.order_fixes,
    (line, next) => { read_order_line(line, building, directory, next_line: next) },
  )

  log = read_lines(job.pasted.log, job.log_origins, job.adjustments.log_fixes, (line, _) => {
    read_log_line(line, building)
  })

  Lists { building, plan: plan.lines, order, log }
}

pub fn Lists.unreadable_count(self) -> Int {
  count_unreadable(@plan) + count_unreadable(@order) + count_unreadable(@log)
}

fn count_unreadable<T>(lines: [Line<T>]) -> Int { lines.count(line => line.problem() is not none) }
