import capdir { Call, Dir, Entry, Folders, LinkPolicy }
import ./helpers { names_in, text_at, with_site }

// With this link, a site has every kind of entry.
const latest: List<Call> = [:make_link("site/latest", "conf")]

fn expect_whole_site(host: Dir, site: Str) {
  expect host.list(site) == [
    Entry { name: "conf", kind: :folder },
    Entry { name: "latest", kind: :link },
    Entry { name: "out", kind: :folder },
  ]

  expect host.read_link("{site}/latest") == "conf" and names_in(host, "{site}/out") == []
  expect names_in(host, "{site}/conf") == ["key"] and text_at(host, "{site}/conf/key") == "secret"
}

test "a file's copy has its bytes, and is written separately" {
  var (tree, host, _) = with_site(each(LinkPolicy.all), latest)
  with Folders = edit tree {
    host.copy("site/conf/key", "note")
    expect text_at(host, "note") == "secret"
    host.write("note", "bye")
    expect text_at(host, "site/conf/key") == "secret"
  }
}

test "a folder is copied with all that's under it, and its links lead into the copy" {
  var (tree, host, _) = with_site(each(LinkPolicy.all), latest)
  with Folders = edit tree {
    host.copy("site", "backup")
    for folder in ["site", "backup"] { expect_whole_site(host, folder) }
    host.write("site/conf/key", "new")
    expect text_at(host, "backup/latest/key") == "secret"
  }
}

test "a link at the end of a path is copied as a link, and one on the way is followed" {
  var (tree, host, _) = with_site(each(LinkPolicy.all), latest)
  with Folders = edit tree {
    host.copy("site/latest", "site/stable")
    expect host.read_link("site/stable") == "conf"
    host.copy("site/latest/key", "p")
    expect host.list(".")[0] == Entry { name: "p", kind: :file } and text_at(host, "p") == "secret"
  }
}

test "a handle stays with the original, and the copy outlives it" {
  var (tree, host, _) = with_site(each(LinkPolicy.all), latest)
  with Folders = edit tree {
    conf = host.open_folder("site/conf")
    host.copy("site", "backup")
    conf.write("key", "new")
    expect text_at(host, "site/conf/key") == "new" and text_at(host, "backup/conf/key") == "secret"

    host.remove_all("site")
    expect conf.list(".") fails :root_removed
    expect conf.copy("key", "again") fails :root_removed
    expect_whole_site(host, "backup")
  }
}

test "removing a copy leaves the original" {
  var (tree, host, _) = with_site(each(LinkPolicy.all), latest)
  with Folders = edit tree {
    host.copy("site", "backup")
    host.remove_all("backup")
    expect_whole_site(host, "site")
  }
}

test "a copy is refused as a rename is, or if its path is taken, and then changes nothing" {
  var (tree, host, _) = with_site(each(LinkPolicy.all), latest)
  with Folders = edit tree {
    expect host.copy("nope", "x") fails :missing
    expect host.copy("site", "nope/x") fails :missing
    expect host.copy(".", "x") fails :no_name
    expect host.copy("site", "site/latest/x") fails :into_itself
    expect host.copy("site", "site/out") fails :into_itself
    expect host.copy("site", "site") fails :exists
    expect host.copy("site/conf", "site/out") fails :exists
    expect host.copy("site/conf/key", "site/latest") fails :exists

    expect names_in(host, ".") == ["secret", "site"]
    expect_whole_site(host, "site")
  }
}

test "a copy with two faults is refused for the one that a rename is" {
  var (tree, host, _) = with_site(each(LinkPolicy.all), latest)
  (path, new_path, why) = each(
    ("", "/x", capdir.Error.invalid_path),
    ("nope", "/x", :absolute_path),
    (".", "site/conf/key/x", :not_a_folder),
    (".", "nope/x", :missing),
    ("nope", ".", :missing),
    ("nope", "site", :missing),
    ("site", "site/.", :no_name),
  )

  with Folders = edit tree {
    expect host.copy(path, new_path) fails why
    expect host.rename(path, new_path) fails why
  }
}

test "a copy can't bring anything in to a handle's folder, or take anything out" {
  var (tree, host, _) = with_site(each(LinkPolicy.all), latest)
  with Folders = edit tree {
    conf = host.open_folder("site/conf")
    expect conf.copy("../latest", "loot") fails :missing
    expect conf.copy("..", "loot") fails :no_name
    conf.copy("key", "../../smuggled")
    expect names_in(host, ".") == ["secret", "site"] and names_in(conf, ".") == ["key", "smuggled"]
  }
}
