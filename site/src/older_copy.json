{"dishes":[{"id":0,"name":"Mac and cheese","heat":"hot","allergens":["milk","gluten"],"diet":"vegetarian","portion":6,"popularity":45,"color":"yellow","texture":"noodles"},{"id":1,"name":"Roast chicken","heat":"hot","allergens":[],"diet":"meat","portion":5,"popularity":35,"color":"golden","texture":"chunks"},{"id":2,"name":"Peanut tofu","heat":"hot","allergens":["soy","peanut"],"diet":"vegan","portion":5,"popularity":22,"color":"orange","texture":"chunks"},{"id":3,"name":"Jasmine rice","heat":"hot","allergens":[],"diet":"vegan","portion":4,"popularity":40,"color":"white","texture":"grains"},{"id":4,"name":"Broccoli","heat":"hot","allergens":[],"diet":"vegan","portion":3,"popularity":25,"color":"green","texture":"beans"},{"id":5,"name":"Carrots","heat":"hot","allergens":[],"diet":"vegan","portion":3,"popularity":12,"color":"orange","texture":"sticks"},{"id":6,"name":"Garlic shrimp","heat":"hot","allergens":["milk","crustacean"],"diet":"meat","portion":4,"popularity":20,"color":"pink","texture":"leaves"},{"id":7,"name":"Meatballs","heat":"hot","allergens":["egg","gluten"],"diet":"meat","portion":5,"popularity":28,"color":"brown","texture":"beans"},{"id":8,"name":"Marinara","heat":"hot","allergens":[],"diet":"vegan","portion":3,"popularity":30,"color":"red","texture":"sauce"},{"id":9,"name":"Spaghetti","heat":"hot","allergens":["gluten"],"diet":"vegan","portion":6,"popularity":35,"color":"cream","texture":"noodles"},{"id":10,"name":"Taco beef","heat":"hot","allergens":[],"diet":"meat","portion":4,"popularity":55,"color":"brown","texture":"grains"},{"id":11,"name":"Black beans","heat":"hot","allergens":[],"diet":"vegan","portion":3,"popularity":45,"color":"black","texture":"beans"},{"id":12,"name":"Queso","heat":"hot","allergens":["milk"],"diet":"vegetarian","portion":2,"popularity":45,"color":"yellow","texture":"sauce"},{"id":13,"name":"Scrambled eggs","heat":"hot","allergens":["milk","egg"],"diet":"vegetarian","portion":4,"popularity":65,"color":"yellow","texture":"chunks"},{"id":14,"name":"Sausage","heat":"hot","allergens":[],"diet":"meat","portion":3,"popularity":45,"color":"brown","texture":"sticks"},{"id":15,"name":"Home fries","heat":"hot","allergens":[],"diet":"vegan","portion":4,"popularity":55,"color":"golden","texture":"chunks"},{"id":16,"name":"Mixed greens","heat":"cold","allergens":[],"diet":"vegan","portion":6,"popularity":35,"color":"lime","texture":"leaves"},{"id":17,"name":"Tomatoes","heat":"cold","allergens":[],"diet":"vegan","portion":2,"popularity":25,"color":"red","texture":"beans"},{"id":18,"name":"Beets","heat":"cold","allergens":[],"diet":"vegan","portion":2,"popularity":12,"color":"purple","texture":"chunks"},{"id":19,"name":"Olives","heat":"cold","allergens":[],"diet":"vegan","portion":1,"popularity":15,"color":"black","texture":"beans"},{"id":20,"name":"Feta","heat":"cold","allergens":["milk"],"diet":"vegetarian","portion":1,"popularity":25,"color":"white","texture":"chunks"},{"id":21,"name":"Hummus","heat":"cold","allergens":["sesame"],"diet":"vegan","portion":2,"popularity":20,"color":"cream","texture":"sauce"},{"id":22,"name":"Tuna salad","heat":"cold","allergens":["egg","fish"],"diet":"meat","portion":3,"popularity":15,"color":"pink","texture":"grains"},{"id":23,"name":"Walnuts","heat":"cold","allergens":["tree_nut"],"diet":"vegan","portion":1,"popularity":15,"color":"brown","texture":"chunks"},{"id":24,"name":"Salsa","heat":"cold","allergens":[],"diet":"vegan","portion":2,"popularity":50,"color":"red","texture":"grains"},{"id":25,"name":"Guacamole","heat":"cold","allergens":[],"diet":"vegan","portion":2,"popularity":55,"color":"lime","texture":"sauce"},{"id":26,"name":"Cheddar","heat":"cold","allergens":["milk"],"diet":"vegetarian","portion":1,"popularity":55,"color":"yellow","texture":"grains"},{"id":27,"name":"Yogurt","heat":"cold","allergens":["milk"],"diet":"vegetarian","portion":4,"popularity":30,"color":"white","texture":"sauce"},{"id":28,"name":"Melon","heat":"cold","allergens":[],"diet":"vegan","portion":4,"popularity":40,"color":"pink","texture":"chunks"}],"counters":[{"name":"Main line","wells":[{"heat":"hot","layout":{"slots":[{"size":"half","column":0,"row":0},{"size":"half","column":0,"row":3}]},"pans":[{"dish":{"id":3,"name":"Jasmine rice","heat":"hot","allergens":[],"diet":"vegan","portion":4,"popularity":40,"color":"white","texture":"grains"},"depth":"medium"},{"dish":{"id":2,"name":"Peanut tofu","heat":"hot","allergens":["soy","peanut"],"diet":"vegan","portion":5,"popularity":22,"color":"orange","texture":"chunks"},"depth":"medium"}]},{"heat":"hot","layout":{"slots":[{"size":"full","column":0,"row":0}]},"pans":[{"dish":{"id":0,"name":"Mac and cheese","heat":"hot","allergens":["milk","gluten"],"diet":"vegetarian","portion":6,"popularity":45,"color":"yellow","texture":"noodles"},"depth":"medium"}]},{"heat":"hot","layout":{"slots":[{"size":"third","column":0,"row":0},{"size":"third","column":0,"row":2},{"size":"third","column":0,"row":4}]},"pans":[{"dish":{"id":4,"name":"Broccoli","heat":"hot","allergens":[],"diet":"vegan","portion":3,"popularity":25,"color":"green","texture":"beans"},"depth":"medium"},{"dish":{"id":5,"name":"Carrots","heat":"hot","allergens":[],"diet":"vegan","portion":3,"popularity":12,"color":"orange","texture":"sticks"},"depth":"deep"},{"dish":{"id":6,"name":"Garlic shrimp","heat":"hot","allergens":["milk","crustacean"],"diet":"meat","portion":4,"popularity":20,"color":"pink","texture":"leaves"},"depth":"medium"}]},{"heat":"hot","layout":{"slots":[{"size":"half_long","column":0,"row":0},{"size":"half_long","column":3,"row":0}]},"pans":[{"dish":{"id":1,"name":"Roast chicken","heat":"hot","allergens":[],"diet":"meat","portion":5,"popularity":35,"color":"golden","texture":"chunks"},"depth":"medium"},{"dish":{"id":7,"name":"Meatballs","heat":"hot","allergens":["egg","gluten"],"diet":"meat","portion":5,"popularity":28,"color":"brown","texture":"beans"},"depth":"medium"}]},{"heat":"cold","layout":{"slots":[{"size":"sixth","column":0,"row":0},{"size":"sixth","column":3,"row":0},{"size":"two_thirds","column":0,"row":2}]},"pans":[{"dish":{"id":17,"name":"Tomatoes","heat":"cold","allergens":[],"diet":"vegan","portion":2,"popularity":25,"color":"red","texture":"beans"},"depth":"medium"},{"dish":{"id":20,"name":"Feta","heat":"cold","allergens":["milk"],"diet":"vegetarian","portion":1,"popularity":25,"color":"white","texture":"chunks"},"depth":"medium"},{"dish":{"id":16,"name":"Mixed greens","heat":"cold","allergens":[],"diet":"vegan","portion":6,"popularity":35,"color":"lime","texture":"leaves"},"depth":"medium"}]}],"service":{"opens":660,"closes":840,"students":420,"rush":"middle"},"plate":"ahead"},{"name":"Salad bar","wells":[{"heat":"cold","layout":{"slots":[{"size":"full","column":0,"row":0}]},"pans":[{"dish":{"id":16,"name":"Mixed greens","heat":"cold","allergens":[],"diet":"vegan","portion":6,"popularity":35,"color":"lime","texture":"leaves"},"depth":"medium"}]},{"heat":"cold","layout":{"slots":[{"size":"ninth","column":0,"row":0},{"size":"ninth","column":2,"row":0},{"size":"ninth","column":4,"row":0},{"size":"third","column":0,"row":2},{"size":"third","column":0,"row":4}]},"pans":[{"dish":{"id":20,"name":"Feta","heat":"cold","allergens":["milk"],"diet":"vegetarian","portion":1,"popularity":25,"color":"white","texture":"chunks"},"depth":"medium"},{"dish":{"id":19,"name":"Olives","heat":"cold","allergens":[],"diet":"vegan","portion":1,"popularity":15,"color":"black","texture":"beans"},"depth":"medium"},{"dish":{"id":23,"name":"Walnuts","heat":"cold","allergens":["tree_nut"],"diet":"vegan","portion":1,"popularity":15,"color":"brown","texture":"chunks"},"depth":"medium"},{"dish":{"id":17,"name":"Tomatoes","heat":"cold","allergens":[],"diet":"vegan","portion":2,"popularity":25,"color":"red","texture":"beans"},"depth":"shallow"},{"dish":{"id":18,"name":"Beets","heat":"cold","allergens":[],"diet":"vegan","portion":2,"popularity":12,"color":"purple","texture":"chunks"},"depth":"shallow"}]},{"heat":"cold","layout":{"slots":[{"size":"quarter","column":0,"row":0},{"size":"quarter","column":3,"row":0},{"size":"half","column":0,"row":3}]},"pans":[{"dish":{"id":22,"name":"Tuna salad","heat":"cold","allergens":["egg","fish"],"diet":"meat","portion":3,"popularity":15,"color":"pink","texture":"grains"},"depth":"shallow"},{"dish":{"id":21,"name":"Hummus","heat":"cold","allergens":["sesame"],"diet":"vegan","portion":2,"popularity":20,"color":"cream","texture":"sauce"},"depth":"shallow"},{"dish":{"id":28,"name":"Melon","heat":"cold","allergens":[],"diet":"vegan","portion":4,"popularity":40,"color":"pink","texture":"chunks"},"depth":"medium"}]}],"service":{"opens":660,"closes":900,"students":300,"rush":"two_waves"},"plate":"ahead"},{"name":"Taco night","wells":[{"heat":"hot","layout":{"slots":[{"size":"half","column":0,"row":0},{"size":"half","column":0,"row":3}]},"pans":[{"dish":{"id":10,"name":"Taco beef","heat":"hot","allergens":[],"diet":"meat","portion":4,"popularity":55,"color":"brown","texture":"grains"},"depth":"medium"},{"dish":{"id":3,"name":"Jasmine rice","heat":"hot","allergens":[],"diet":"vegan","portion":4,"popularity":40,"color":"white","texture":"grains"},"depth":"medium"}]},{"heat":"hot","layout":{"slots":[{"size":"half_long","column":0,"row":0},{"size":"half_long","column":3,"row":0}]},"pans":[{"dish":{"id":11,"name":"Black beans","heat":"hot","allergens":[],"diet":"vegan","portion":3,"popularity":45,"color":"black","texture":"beans"},"depth":"medium"},{"dish":{"id":12,"name":"Queso","heat":"hot","allergens":["milk"],"diet":"vegetarian","portion":2,"popularity":45,"color":"yellow","texture":"sauce"},"depth":"shallow"}]},{"heat":"cold","layout":{"slots":[{"size":"quarter","column":0,"row":0},{"size":"quarter","column":3,"row":0},{"size":"half","column":0,"row":3}]},"pans":[{"dish":{"id":24,"name":"Salsa","heat":"cold","allergens":[],"diet":"vegan","portion":2,"popularity":50,"color":"red","texture":"grains"},"depth":"medium"},{"dish":{"id":26,"name":"Cheddar","heat":"cold","allergens":["milk"],"diet":"vegetarian","portion":1,"popularity":55,"color":"yellow","texture":"grains"},"depth":"shallow"},{"dish":{"id":25,"name":"Guacamole","heat":"cold","allergens":[],"diet":"vegan","portion":2,"popularity":55,"color":"lime","texture":"sauce"},"depth":"shallow"}]},{"heat":"cold","layout":{"slots":[{"size":"full","column":0,"row":0}]},"pans":[null]}],"service":{"opens":1020,"closes":1200,"students":360,"rush":"early"},"plate":"right"},{"name":"Breakfast","wells":[{"heat":"hot","layout":{"slots":[{"size":"full","column":0,"row":0}]},"pans":[null]},{"heat":"hot","layout":{"slots":[{"size":"full","column":0,"row":0}]},"pans":[null]},{"heat":"hot","layout":{"slots":[{"size":"full","column":0,"row":0}]},"pans":[null]},{"heat":"cold","layout":{"slots":[{"size":"full","column":0,"row":0}]},"pans":[null]}],"service":{"opens":420,"closes":600,"students":240,"rush":"late"},"plate":"ahead"}],"holding":{"hot":120,"cold":180}}