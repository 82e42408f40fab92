expect Weather.all.map(weather => arms_effect(weather) else "")
  == ["", "", "both arms +1", "", "west arm −2", "east arm −2"]
