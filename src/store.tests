// Making an index's folder.
import server/scenarios { remove_file, write_file }
import ./commands { add, found, ok, refusal, with_index }

test "create never harms what's in a folder" with scenarios {
  with_index(() => {
    add([("US1", "gear")])
    expect ok("create") == "" and found("gear") == "US1\t1\n"
    write_file("home/letter", "")
    expect refusal("home create") == "home already has files in it, and no manifest"
    remove_file("ix/manifest")
    expect refusal("ix create") == "ix already has files in it, and no manifest"
  })
}
