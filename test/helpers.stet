// What the scripts share.
import exec
import json
import settings
import web

// In two liters on the bookshelf, this is still alive after ten years, so it's the most work.
pub const long_lived = `{"green_algae":3,"film_algae":3,"water_fleas":10,"ramshorn_snails":2,`
  + `"bacteria":3,"carbonate":100,"nitrate":100}`

// Starts the server, and waits until it says that it's ready.
pub fn start() -> exec.Child {
  program = settings.program("PROGRAM") else panic("PROGRAM isn't set")
  options = exec.Start { output: :pipe, error: :inherit, overrides: exec.any_environment() }
  :started(server) = exec.start(program, options) else panic("the server didn't start")
  if Exec.stream(server, :output)?.next() is none { panic("the server didn't start") }
  server
}

pub fn call(client: web.Client, method: Str, path: Url, body: Str = "\{}") -> json.Doc {
  json.parse(client.request(path, web.Request { method, body: :json(body) }).body)
}

pub fn sign_up(name: Str) -> web.Client {
  url = settings.url("URL") else panic("URL isn't set")
  stranger = web.Client { site: web.site(url) }
  login = json.object().put("name", name).put("password", "a long password").finish()
  token = call(stranger, "POST", "/join", login).at("token").text()
  web.Client { ..stranger, auth: web.bearer_from_secret(token, url) }
}
