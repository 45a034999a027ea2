// Today's server, started on what an older build saved.
import sql
import server/scenarios { anonymous, becomes_true, checkpoint, start }
import /src/clients {
  admin, close, digging, finish_with, is_conflict, report_leak, report_valve, show_outage, turn,
  undo,
}
import /src/database
import /src/gardens { positions }
import /src/main { with_old_database }

with main

// Each older build had run the first `step_count` of the migrations.
table OldBuild           | step_count: Size {
  without_whole_networks | 15  // network_is_whole came next.
  without_positions      | 20  // add_valve_position came next.
  without_undo           | 25  // add_valve_undo_to came next.
  without_kept_refusals  | 26  // Its finish named no main, and its undo could close a valve.
  with_kept_refusals     | 26  // It saved just what today's does.
}

// Upgrades a database in which that build had saved these rows.
fn with_data_from(build: OldBuild, inserts: [Sql], autostart: Bool = true, scene: fn()) {
  with_old_database(database.Migrations.steps[..build.step_count], inserts, autostart, scene)
}

// Two copies of the gardens, named "town" and "other".
const old_gardens: List<Sql> = [
  "insert into network (name) values ('town'), ('other')",
  """
    insert into node select id, node, node = 'molteno'
    from network, unnest(array['molteno', 'a', 'b']) node
    """,
  """
    insert into main select id, mains.* from network,
      (values ('kloof', 'molteno', 'a'), ('orange', 'molteno', 'b'), ('mill', 'a', 'b')) mains
    """,
  """
    insert into valve select id, valves.* from network,
      (values ('v1', 'kloof', 'molteno'), ('v2', 'kloof', 'a'), ('v3', 'mill', 'b')) valves
    """,
  """
    insert into customer values
      (1, '12-kloof', 'household', array['kloof']), (1, 'clinic', 'priority_site', array['mill'])
    """,
]

// ## From before networks were kept whole

// The network's one main runs from dam to a. The scene has to start the server.
fn with_old_network(nodes: Sql, scene: fn()) {
  with_data_from(
    :without_whole_networks,
    [
      "insert into network (name) values ('town')",
      "insert into main values (1, 'trunk', 'dam', 'a')",
      "insert into valve values (1, 'v1', 'trunk', 'dam')",
      nodes,
    ],
    autostart: false,
    scene,
  )
}

test "a whole network that an older build saved still opens" {
  with_old_network("insert into node values (1, 'dam', true), (1, 'a', false)", () => {
    start([])
    expect becomes_true(10s, () => anonymous().get("/healthz").end is :status(200))
    expect report_leak(admin(), "trunk").json_at("closing_list") == `["v1"]`
  })
}

test "the server doesn't start on a network that was already broken" {
  with_old_network("insert into node values (1, 'a', false)", () => {
    since = checkpoint()
    start([])
    expect becomes_true(10s, () => not since.exit_codes().is_empty())
    expect since.exit_codes() == [2]
    expect since.was_logged("check_saved_networks was rejected with 23503")
  })
}

// ## From before positions

// In "town", kloof is being repaired and v3 is stuck closed. In "other", the repair has finished.
fn with_old_gardens(scene: fn()) {
  with_data_from(
    :without_positions,
    old_gardens + [
      "update valve set condition = 'stuck_closed' where network_id = 1 and id = 'v3'",
      """
        insert into repair (network_id, main, status, valves, finished_at) values
          (1, 'kloof', 'enclosed', array['v1', 'v2'], null),
          (2, 'kloof', 'finished', array['v1', 'v2'], now())
        """,
    ],
    scene,
  )
}

test "in old data, a repair's valves are unknown, and one that's stuck closed is closed" {
  with_old_gardens(() => {
    expect positions(admin()) == "unknown unknown closed"
    expect positions(admin(), "other") == "open open open"

    expect digging(admin(), 1) == `unsafe ["v1","v2"]`

    shown = show_outage(admin())
    expect shown.json_at("closed_valves") == `["v1","v2","v3"]` and shown.json_at("to_open") == "[]"
    expect shown.json_at("affected")
      == `{"household_count":1,"households":["12-kloof"],"tanker_sites":["clinic"]}`
  })
}

test "a valve that was unknown before a slip is unknown again" {
  with_old_gardens(() => {
    close(admin(), ["v1"])
    expect undo(admin(), "v1").text_at("valve.position") == "unknown"
  })
}

// ## From before undo

test "a position that was sent before the upgrade can't be taken back" {
  with_data_from(
    :without_undo,
    old_gardens + ["update valve set position = 'closed' where id = 'v3'"],
    () => {
      expect is_conflict(undo(admin(), "v3"), "nothing_to_undo")
      expect positions(admin()) == "open open closed"
      expect turn(admin(), "v3", :open).status() == 200
      expect undo(admin(), "v3").text_at("valve.position") == "unknown"
    },
  )
}

// ## From before refusals were kept

test "an opening that an older build saved is taken back to unknown" {
  with_data_from(
    :without_kept_refusals,
    old_gardens + ["update valve set undo_to = 'closed' where id = 'v3'"],
    () => {
      undone = undo(admin(), "v3")
      expect undone.text_at("valve.position") == "unknown"
      expect undone.json_at("outage.to_open") == `["v3"]`
    },
  )
}

// What the last build that kept no refusals saved for the admin, apart from when the keys expire.
// The key "k" closed v3, and "f" finished repair 1, with no body.
const old_keys: List<Sql> = [
  """
    insert into acted_once (who, status, rank, until_ms, key, sum, response)
    values ('1', 200, 3, 1e15,
      chr(10) || chr(10) || '5cc9ea7d9d58c026ab3ccd865299e3dba4aebecd44a5e2844426fe9b1281464e',
      decode('215dab7397974b9c052308d7e0fcd6599a615cd21541d8c23ac80af4872a9fab', 'hex'),
      decode('6b657074315ad6066a9d9779aa59c7055bf26d6bed598e45f76f0080f27bf788'
        || '56cb8dedd720ab50b3dc74af38544324ab124b5c6a1230cff534fd0560a0f48e'
        || '2825e329ddc755d7cb7a46dc8e4a0315a029029fad7a307692e8f1', 'hex'))
    """,
  """
    insert into acted_once (who, status, rank, until_ms, key, sum, response)
    values ('1', 200, 3, 1e15,
      chr(10) || chr(10) || 'e291174bd499e64c08932201618a62480d39e52f6e5fe7f19196e4a14ceb9d95',
      decode('c10b3792980c489e8ad3b51ce3ae84586747d3e0f929e2f986de97b0c7628c77', 'hex'),
      decode('6b65707431516fceb4e399783ad983e35a447afae242028bf371dca9ac13d00d'
        || '977b32a539234b3528375bebff822d46be0354a98843d2b780307af565a57e02'
        || '45924be62e46e25175affe58442e3248abcfb026ea', 'hex'))
    """,
]

test "a request that an older build carried out can still be retried" {
  with_data_from(
    :without_kept_refusals,
    old_gardens + old_keys + [
      """
        insert into repair (network_id, main, status, valves, finished_at)
        values (1, 'kloof', 'finished', array['v1', 'v2'], now())
        """,
    ],
    () => {
      again = turn(admin().with_header("idempotency-key", "k"), "v3", :closed)
      expect again.status() == 200 and again.text_at("valve.position") == "open"

      finisher = admin().with_header("idempotency-key", "f")
      expect finish_with(finisher, 1, "").status() == 200
    },
  )
}

// ## From the first build that kept refusals

// The admin's key "c" reported v2 as stuck open, which added v3 to repair 1. Then "r" tried to open
// v1, and was refused.
const report_and_refusal_keys: List<Sql> = [
  """
    insert into acted_once (who, status, rank, until_ms, key, sum, response)
    values ('1', 200, 3, 1e15,
      chr(10) || chr(10) || 'e639278b1f54bf9a92c3f482a710ee12e060b7f9126619fd57e5af41cd63f7c2',
      decode('3fb177ad13b3c5553d95ad8e08758d2181dc4a7437e828425d13179bdc1f3d37', 'hex'),
      decode('6b657074311464f9118f0c67247beac2016077235c922094917defd5d3ac1efb'
        || 'a8ef33b78894e0324112db523af216b1593a14c6fa738788a6fd1b6b8a626893'
        || 'e9629823d8e25af36217ea05b1f9868931798475f40aea3c5fe2511758e6e9f6'
        || '1331f5104ff1bb6a2ab0', 'hex'))
    """,
  """
    insert into acted_once (who, status, rank, until_ms, key, sum, response)
    values ('1', 200, 3, 1e15,
      chr(10) || chr(10) || 'b3516a65fb7aa17ad3f5e041204a3bbdf1594fab3fe38329d1e2289cf1938a9a',
      decode('62eee486ca8def44dac694707d9efe13e98ede513702a8a64d2aabd42b40b410', 'hex'),
      decode('6b65707431ffd44befcce555e012c0cf9157b6c612cedd21ba9b0fbe562d257d'
        || '1ffe3ebd546424a43d0d35219254ba529e81bcc3cd898c145a5ca2b22640442d'
        || '67ec4ed388c780ea2a4c976b323f4babe7316a104f5313bcae7a86b6b0555385'
        || '8155601dfa2a4fad708ff0f96fc24495e7d9', 'hex'))
    """,
]

test "a report and a refusal that an older build kept get the same answers again" {
  with_data_from(:with_kept_refusals, old_gardens + report_and_refusal_keys, () => {
    _ = report_leak(admin(), "mill")
    again = report_valve(admin().with_header("idempotency-key", "c"), "v2", :stuck_open)
    expect again.json_at("also_close") == `["v3"]` and again.text_at("valve.condition") == "working"

    refused = turn(admin().with_header("idempotency-key", "r"), "v1", :open)
    expect is_conflict(refused, "in_use") and refused.contains("repair 1 needs")
  })
}
