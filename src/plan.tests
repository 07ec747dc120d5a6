import ./samples { converters, extenders, hall_at, job_of, player, repeaters, vga, wanted }

fn plan_of(parts: [Text]) -> Plan { Plan(job_of(parts)) }

// Says where each cable leads and how long it is, in the order of their numbers.
fn Plan.outline(self) -> List<Text> {
  @hookup.cables.map(cable => {
    node = @hookup.nodes[cable.to.node]
    "{F64(cable.length)} m to {node.name}, {@hookup.job.site.describe(node.spot)}"
  })
}

fn Plan.granted(self) -> List<Bool> { @hookup.job.wishes.map(wish => @hookup.grants(wish)) }

test "a bare cable is used where it reaches" {
  expect plan_of([hall_at(10), player(), wanted("Screen", "Hall"), repeaters(1)]).outline()
    == ["10 m to Screen, Hall"]
}

test "an extender's halves stand at the two ends, and a converter by the output" {
  plan =
    plan_of([hall_at(60), player(), wanted("Screen", "Hall", vga), extenders(1), converters(1)])
  expect plan.outline() == [
    "0 m to Sender, Booth",
    "60 m to Receiver, Hall",
    "0 m to Converter, Hall",
    "0 m to Screen, Hall",
  ]
}

test "a repeater stands at a named place if its route passes one, and otherwise along the run" {
  parts: List<Text> = [player(), wanted("Screen", "Hall"), repeaters(1)]
  expect plan_of(parts + [hall_at(18)]).outline()
    == ["10 m to Repeater, 10 m from Booth toward Hall", "8 m to Screen, Hall"]
  expect plan_of(parts + ["distance Booth -- Door: 9 m", "distance Door -- Hall: 9 m"]).outline()
    == ["9 m to Repeater, Door", "9 m to Screen, Hall"]
}

test "one cable can grant a wish for picture and another for sound" {
  plan = plan_of([player(), wanted("TV", "Booth"), "wish Player -> TV: sound"])
  expect plan.granted() == [true, true] and plan.hookup.cables.size == 1
}

test "a wish that can't be granted gets no cable, and doesn't stop the next" {
  plan = plan_of([hall_at(11), player(), wanted("Far", "Hall"), wanted("Near", "Booth")])
  expect plan.granted() == [false, true] and plan.outline() == ["0 m to Near, Booth"]
}
