ale apple bacon bagel banana basil batter bean beans beef beer beet berry biscuit bran bread brie
broth brunch bun buns burger butter candy carrot cereal cheese cherry chili chip chips cider clove
cocoa coffee cooked cookie corn cream crust curry dates dill dinner dip donut dough egg eggs feast
feta fig flan flour fried fries fruit fry fudge gin grape grapes gravy grease gum ham honey jam
jelly juice kale lard leek lemon lime loaf lunch malt mango mash mayo meal meat melon milk mint
muffin munch mush nacho noodle nut nuts oat oats olive onion pasta pastry pasty pate patty pea peach
pear peas pepper pesto pickle pie pies pizza plate plum pork port potato prune rice roast rolls rum
rye sake salad salsa salt sauce sherry snack soda soup soy spork steak stew sugar sushi syrup taco
tacos tart tasty tea tofu treat tuna veal waffle wheat wine yam yeast yogurt yolk
