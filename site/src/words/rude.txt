awful bald belch bile blame bore boring bossy bother brat bum burp butt cheap clown coward creep
crud dank dim dissed dolt dope dork dorky drool drunk dud dull dumb dump dunce dung fake fart farts
filth fool foul fraud freak gas goon greasy greedy grim gross grump hag hairy harpy hate hated idiot
jerk junk lazy liar loser lousy lout meh moron nag nasty nerd nosy oaf odor pee pest petty poo poop
potty prat puke reek rot rotten scum shut sleaze slime slob smell smelly smug snob snore snot sour
stale stink stinky stupid toot trash twit ugly vain vile wart weird whine wimp witch worst yawn yuck
