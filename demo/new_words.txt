goblin
troll
