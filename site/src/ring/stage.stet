import ../rules/bill { Bill }
import ../rules/cast { Frame, Role }
import ../rules/company { Company }
import ./acrobats { Penny, Shilling }
import ./choreography { is_star, pose_of }
import ./effects { Confetti, Ladder, Spotlight, Starburst, suspense }
import ./elephant { Elephant }
import ./people { Audience, Grocer, GrocersBalloon }
import ./scoreboard { Ropes, Scoreboard }
import ./tent { Backdrop, Foreground }

pub view Stage(bill: Bill, frame: Frame) {
  // The signs are behind the tumblers, but come to the front to stay bright while the ring is dark.
  is_dark = suspense(frame) > 0.0

  <svg class="stage" viewBox="0 0 800 900" role="img" aria-label={describe(frame.company())}>
    <Backdrop/>
    <Starburst frame={frame}/>
    <Confetti frame={frame}/>
    <Ladder frame={frame}/>
    <Ropes/>
    <Grocer bill={bill} frame={frame}/>
    if not is_dark { <Signs bill={bill} frame={frame}/> }
    for role in frame.cast() key "{role.troupe.name} {role.place}" {
      <Performer role={role} frame={frame}/>
    }
    <Foreground/>
    <Spotlight frame={frame}/>
    if is_dark { <Signs bill={bill} frame={frame}/> }
    <Audience frame={frame}/>
  </svg>
}

view Signs(bill: Bill, frame: Frame) {
  <Scoreboard company={frame.company()}/>
  <GrocersBalloon bill={bill} frame={frame}/>
}

view Performer(role: Role, frame: Frame) {
  pose = pose_of(role, frame)
  company = frame.company()
  is_worried = company.pyramid == 20 or (company.pyramid == 19 and company.tower >= 11)
  star = is_star(role, frame)

  // Those who are waiting wear the costume of the place that they'll take.
  match role.troupe {
    :pound => <Elephant pose={pose}/>
    :pyramid => <Shilling pose={pose} number={role.place} is_worried={is_worried}/>
    :waiting_shillings => <Shilling pose={pose} number={company.pyramid + role.place}/>
    :tower | :waiting_pence if star => <Penny pose={pose} number={0} is_star={true}/>
    :tower => <Penny pose={pose} number={role.place} is_worried={is_worried}/>
    :waiting_pence => <Penny pose={pose} number={frame.scene.before.tower + role.place}/>
  }
}

fn describe(company: Company) -> Text {
  if company.pounds > 0 { return "In the ring: one pound, an elephant" }
  shillings = company.shillings().with_noun("shilling", "shillings")
  "In the ring: {shillings} and {company.pence().with_noun("penny", "pennies")}"
}
