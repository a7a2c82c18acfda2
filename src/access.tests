// A manager could learn about a neighbor's appliance from a count, a cursor or a refusal. These
// play a scene with and without one fact about it, and compare every reply that the manager can
// get.
import keys
import server/scenarios { Reply, anonymous }
import server/two_worlds
import ./desk { Person, Site, add_person, certify, connect_appliance, inspect, pass, with_server }

with scenarios
with Keys, keys.KeyChecks = desk.fake_keys()

// Max has a stove on the flue that Meg's certified boiler is on, and one on the next flue.
data Neighbors { site: Site, max: Person, stove: Int, passed: Int, next_flue: Int }

fn add_neighbors() -> Neighbors {
  site = desk.add_site()
  max = add_person("max", "manager")
  stove = connect_appliance(site.flue, max)
  next_flue = desk.add_flue(site.chimney, "B")
  _ = connect_appliance(next_flue, max)
  passed = pass(site.sweep, site.flue)
  _ = (certify(site.sweep, passed), certify(site.sweep, passed, site.boiler))
  Neighbors { site, max, stove, passed, next_flue }
}

type Secret =
  | new_appliance
  | appliance_certified
  | appliance_moved
  | next_flue_certified
  | next_flue_dangerous

fn Neighbors.make(self, secret: Secret) -> Reply {
  Site { flue, sweep, repairer, .. } = @site
  match secret {
    :new_appliance => desk.register_appliance(flue, @max, "Oven", "Flat 9")
    :appliance_certified => certify(sweep, @passed, @stove)
    :appliance_moved => desk.send_move(repairer, @stove, flue, @next_flue)
    :next_flue_certified =>
      certify(sweep, desk.send_inspection(sweep, @next_flue, "passed").int_at("inspection.id"))
    :next_flue_dangerous => desk.send_inspection(sweep, @next_flue, "dangerous")
  }
}

test "a manager can't tell what's recorded about a neighbor's appliances" {
  set_time_limit(10m)
  secret = each(Secret.all)
  two_worlds.run(with_server, worlds => {
    neighbors = add_neighbors()
    Site { flue, manager, sweep, .. } = neighbors.site
    _ = worlds.secretly(
      owner: neighbors.max.client,
      outsiders: [manager.client, anonymous()],
      () => neighbors.make(secret),
    )

    // She looks once while the shared flue is clear, and everywhere once it's suspended.
    _ = (manager.client.get("/appliances?limit=1"), manager.client.get("/certificates?limit=2"))
    _ = inspect(sweep, flue, "dangerous")
    worlds.also_get([
      "/appliances?limit=1",
      "/appliances?suspended=true&limit=1",
      "/appliances?flue_id={neighbors.next_flue}",
      "/appliances/{neighbors.stove}/moves",
      "/appliances/3",
      "/appliances/4",
      "/certificates?limit=2",
      "/certificates?appliance_id={neighbors.stove}",
      "/certificates?flue_id={neighbors.next_flue}",
      "/certificates/3",
    ])
  })
}
