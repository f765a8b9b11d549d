characters/elf/anims/elf_idle.anim
characters/elf/anims/elf_run.anim
characters/elf/T_Elf_body.dds
characters/orc/anims/orc_attack.anim
characters/orc/anims/orc_run.anim
characters/orc/T_Orc_body.dds
characters/orc/T_Orc_head.dds
