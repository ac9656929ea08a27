import system

test is_target {
  "/"                 => true
  "/acme/"            => true
  "/acme/a b/é.css"   => true
  "/acme/.well-known" => true
  "/acme/.../..a"     => true
  ""                  => false
  "acme/a"            => false
  "/acme//a"          => false
  "/acme/./a"         => false
  "/acme/../bolt/"    => false
  "/acme/."           => false
  "/acme/.."          => false
  "/acme/a\n/bolt/"   => false
}

test "a path has no ASCII control character, and may have any other ASCII one" {
  byte = u8(each(0..128))
  expect is_target("/a{Char(byte)}b") == (byte is ' '..='~')
}

test "a path may have any other character, if the command gets the same bytes for it" {
  for code in 0x80..=0x10ffff {
    character = Char.of(u32(code)) else continue
    path = "/a{character}b"
    expect is_target(path) == (system.raw_name_bytes(path)[..] == path.bytes)
  }
}

test "a path may be as long as Linux allows" {
  expect is_target("/" + "a".repeat(4095)) and not is_target("/" + "a".repeat(4096))
}

test covers {
  "/a/b", "/a/b"  => true
  "/a/", "/a/"    => true
  "/a/", "/a/b/c" => true
  "/", "/a"       => true
  "/a/", "/ab/c"  => false
  "/a/", "/a"     => false
  "/a", "/a/b"    => false
  "/a", "/ab"     => false
  "/a/b/", "/a/"  => false
}

test parent {
  "/a/b/c" => "/a/b/"
  "/a/b/"  => "/a/"
  "/a/é"   => "/a/"
  "/a"     => "/"
  "/"      => none
}

test target_of {
  "/a/b/*"   => "/a/b/"
  "/a/b/c-*" => "/a/b/"
  "/a/é*"    => "/a/"
  "/a/b**"   => "/a/"
  "/a/..*"   => "/a/"
  "/a/*/*"   => "/a/*/"
  "/a*"      => "/"
  "/*"       => "/"
  "/a/*.css" => "/a/*.css"
  "/a/*/"    => "/a/*/"
  "/a/b"     => "/a/b"
}

test needs_widening {
  "/a/b*"  => true
  "/a/**"  => true
  "/a/*"   => false
  "/a/b*c" => false
  "/a/b*/" => false
}
