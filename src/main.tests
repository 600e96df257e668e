// These tests run the real server on a simulated network, disk and clock.
import server/scenarios { anonymous, kill, start }

with scenarios

fn with_server(scene: fn()) { scenarios.run(main, scene) }

test "a tenant is registered once, and survives a crash" {
  with_server(() => {
    expect anonymous().put("/tenants/acme", `{}`).status() == 201
    kill()
    start([])
    expect anonymous().put("/tenants/acme", `{"max_load":50}`).status() == 200
    expect anonymous().put("/tenants/acme", `{"max_load":101}`).status() == 400
  })
}
