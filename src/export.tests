import ./fixtures { house_script }
import ./helpers { Installer, exported_script }

test "an exported plan comes back the same" {
  var installer = Installer(house_script)
  _ = installer.say(
    "size galv½ 15.8\nfitting galv½ codo 0.5\ngoto bath\npipe baño galv½\nbend codo 3\nvent jarro galv½ 4"
  )
  restored = Installer(exported_script(installer.say("export")))
  expect restored == installer
}
