sound/vo/guard/alert_01_en.wav
sound/vo/guard/alert_01_fr.wav
sound/vo/guard/alert_01_de.wav
sound/vo/guard/alert_02_en.wav
sound/vo/guard/alert_02_fr.wav
sound/vo/guard/alert_02_de.wav
sound/vo/guard/patrol_01_en.wav
sound/vo/guard/patrol_01_fr.wav
sound/vo/guard/patrol_01_de.wav
sound/vo/guard/patrol_02_en.wav
sound/vo/guard/patrol_02_fr.wav
sound/vo/guard/patrol_02_de.wav
sound/vo/merchant/greet_01_en.wav
sound/vo/merchant/greet_01_fr.wav
sound/vo/merchant/greet_01_de.wav
sound/vo/merchant/greet_02_en.wav
sound/vo/merchant/greet_02_fr.wav
sound/vo/merchant/greet_02_de.wav
sound/vo/merchant/farewell_01_en.wav
sound/vo/merchant/farewell_01_fr.wav
sound/vo/merchant/farewell_01_de.wav
sound/vo/merchant/farewell_02_en.wav
sound/vo/merchant/farewell_02_fr.wav
sound/vo/merchant/farewell_02_de.wav
sound/vo/witch/curse_01_en.wav
sound/vo/witch/curse_01_fr.wav
sound/vo/witch/curse_01_de.wav
sound/vo/witch/curse_02_en.wav
sound/vo/witch/curse_02_fr.wav
sound/vo/witch/curse_02_de.wav
sound/vo/witch/greet_01_en.wav
sound/vo/witch/greet_01_fr.wav
sound/vo/witch/greet_01_de.wav
sound/vo/witch/greet_02_en.wav
sound/vo/witch/greet_02_fr.wav
sound/vo/witch/greet_02_de.wav
textures/castle/wall_1_albedo.dds
textures/castle/wall_1_normal.dds
textures/castle/banner_1_albedo.dds
textures/castle/banner_1_normal.dds
textures/castle/gate_1_albedo.dds
textures/castle/gate_1_normal.dds
textures/swamp/mud_1_albedo.dds
textures/swamp/mud_1_normal.dds
textures/swamp/reed_1_albedo.dds
textures/swamp/reed_1_normal.dds
textures/harbor/crate_1_albedo.dds
textures/harbor/crate_1_normal.dds
textures/harbor/rope_1_albedo.dds
textures/harbor/rope_1_normal.dds
ui/icons/IronSword.png
ui/icons/IronShield.png
ui/icons/GoldRing.png
ui/icons/FireStaff.png
levels/castle/tile_004210.bin
levels/swamp/tile_118377.bin
