const small = SceneLimits { objects: 2, fields: 3, field_bytes: 4, resources: 2, resource_bytes: 6 }

fn Scene.accept(edit self, changes: [Record]) {
  for change in changes {
    expect @refusal(change) is none
    @apply(change)
  }
}

fn scene_after(changes: [Record]) -> Scene {
  var scene = Scene.new(small)
  scene.accept(changes)
  scene
}

test "a field holds the last thing that it was given" {
  var scene = scene_after([:create(7), :set(7, 1, "ab"), :set(7, 2, ""), :set(7, 1, "xyz")])
  expect scene.value(7, 1) == :bytes("xyz") and scene.value(7, 2) == :bytes("")
  expect scene.value(7, 3) is none and scene.value(8, 1) is none

  scene.accept([:resource(9, "mesh"), :link(7, 1, 9)])
  expect scene.value(7, 1) == :link(9)
  scene.accept([:set(7, 1, "abcd")])
  expect scene.value(7, 1) == :bytes("abcd")
}

test "a reused number has no fields, whether or not the earlier object was removed" {
  var scene = scene_after([:resource(9, "a"), :create(7), :set(7, 1, "ab"), :link(7, 2, 9)])
  if each(true, false) { scene.accept([:remove(7)]) }
  scene.accept([:create(7), :end_frame(0)])
  expect scene.has_object(7) and scene.value(7, 1) is none and scene.value(7, 2) is none
  expect scene.resource(9) is none
}

test "a resource lasts until a frame ends with no link to it" {
  var scene = scene_after([:resource(9, "mesh"), :resource(8, "x"), :create(1), :create(2)])
  scene.accept([:link(1, 0, 9), :link(2, 0, 9), :end_frame(0), :remove(1), :end_frame(1)])
  expect scene.resource(9) == "mesh".bytes and scene.resource(8) is none

  // It can pass from one object to another within a frame.
  scene.accept([:remove(2), :create(3), :link(3, 0, 9), :end_frame(2)])
  expect scene.resource(9) == "mesh".bytes

  scene.accept([:set(3, 0, ""), :end_frame(3)])
  expect scene.resource(9) is none and scene.refusal(:link(3, 0, 9)) == :unknown_resource
}

test "each limit has its own refusal, and what's replaced doesn't count against it" {
  var scene = scene_after([:create(1), :create(2), :set(1, 0, "abc"), :set(1, 1, "")])
  scene.accept([:resource(1, "abcd"), :resource(2, ""), :link(2, 0, 1)])
  expect scene.refusal(:create(3)) == :too_many_objects
  expect scene.refusal(:set(2, 1, "")) == :too_many_fields
  expect scene.refusal(:link(2, 1, 1)) == :too_many_fields
  expect scene.refusal(:set(1, 1, "ab")) == :too_many_field_bytes
  expect scene.refusal(:resource(3, "")) == :too_many_resources
  expect scene.refusal(:resource(2, "abc")) == :too_many_resource_bytes
  expect scene.refusal(:set(3, 0, "")) == :unknown_object
  expect scene.refusal(:remove(3)) == :unknown_object
  scene.accept([:set(1, 0, "abcd"), :resource(1, "abcdef"), :create(2)])
}

test "a copy has the original's contents and none of its own" {
  original = scene_after([:resource(9, "mesh"), :create(7), :set(7, 1, "ab"), :link(7, 2, 9)])
  var scene = scene_after([:resource(8, "abcdef"), :create(1), :create(7), :set(7, 3, "abcd")])
  scene.copy_from(original)
  scene.accept([:end_frame(0)])
  expect scene.value(7, 1) == :bytes("ab") and scene.value(7, 2) == :link(9)
  expect scene.resource(9) == "mesh".bytes
  expect not scene.has_object(1) and scene.value(7, 3) is none and scene.resource(8) is none
}
