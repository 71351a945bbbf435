alibi arson axe bite blade blood bomb bones bribe burn bury cage choke coffin crime crook cult curse
dagger dead demon devil die doom evil fear fiend fight forged fury gang ghost gloom gore grave gun
harm haunt heist hex hostage jail kicked kill killed knife loot looted lurk lurked mob mugger murder
ogre omen plot poison prey prison rage raid ransom revenge riot rob ruin ruses scam scream shove sin
sinner skull slay spy stab steal stole sue thief threat tomb trap vault venom villain war wrath
