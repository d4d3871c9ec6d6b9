// The routes by which the instructor checks the shop's own parts.
import json { Json }
import server/http { Request, Staff }
import server/verbs { Verbs }
import ./instructor
import ./part { Part }
import ./sequence { Score, Step }
import ./solver

pub fn add_routes(edit router: http.Router<Text>) {
  router.with(instructor.routes, group => { group.read("POST /checks", check) })
}

data CheckReply { can_be_made: Bool, par: Score?, working_orders: Int, steps: List<Step> }
CheckReply is Json { writes_null = true }

fn check(_: Staff<Text>, request: Request, part: Part) -> CheckReply {
  findings = request.compute(() => solver.check(part))
  par = findings.par()
  CheckReply {
    can_be_made: par is not none,
    par,
    working_orders: findings.working_orders,
    steps: findings.steps,
  }
}
