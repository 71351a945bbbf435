ant ants ape badger bat bear beast beaver bee bees bird boar bug bull calf camel carp cat cats clam
cod colt cow crab crow cub deer doe dog dogs donkey dove duck eagle eel elk emu ewe ferret fish flea
fleas foal fowl fox frog fur gnat goat goats goose hare hen hippo hissed hog hoof horse horses hound
koala lamb lice lion llama lobster louse mare mice mole moo moose moth mouse mule nest newt oink
otter owl ox oyster panda panther parrot paw pet pig pigs pony pup puppy quail rabbit ram rat rats
raven seal shark sheep shrew skunk sloth slug snail snake sow squid stoat swan tiger toad trout
turkey walrus wasp weasel whale wolf worm worms wren yak
