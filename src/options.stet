// What the commands share in reading their options. Here, `option` is an option as it was typed,
// such as "--without east,w2", and `example` shows how its value should look.
import ./cluster { Cluster, servers_named }
import ./formula { Server }

pub data InvalidOption { message: Text }

pub fn invalid(option: Str, problem: Str) -> InvalidOption {
  InvalidOption { message: "{option}: {problem}" }
}

pub fn misspelled(option: Str, example: Str) -> InvalidOption {
  invalid(option, "write it like {example}")
}

// Reads the names of rooms and servers, with commas between them.
pub fn parse_names(names: Str, cluster: Cluster, option: Str, example: Str) -> Set<Server> {
  var servers = Set<Server>()
  for name in names.split(',') {
    if name.is_empty() { fail misspelled(option, example) }
    named = servers_named(name, cluster.rooms, cluster.machines)
      else fail invalid(option, "no server or room is named {name}")
    servers.extend(named)
  }

  servers
}
