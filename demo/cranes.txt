Sandhill Crane. A tall gray wading bird of North America, known for its spring migration.
Tower Crane Rental. Heavy lifting for construction sites, with certified operators.
How to Fold a Paper Crane. Easy origami, step by step.
Whooping Crane. The tallest wading bird in North America is an endangered species.
Mobile Cranes for Sale. Heavy lifting equipment for construction sites.
A Thousand Paper Cranes. The origami tradition of Japan, and the story of Sadako.
Stephen Crane. The author of The Red Badge of Courage.
Red-crowned Crane. An endangered species of wading bird, and a symbol of luck in Japan.
Crane Safety. Rules for operators who do heavy lifting near power lines.
Origami Crane Video. Fold a paper crane from a single square.
Spring Migration on the Platte River. Where to see the sandhill crane and other wading birds.
How a Tower Crane Is Built. The machine that raises itself above construction sites.
Saving the Whooping Crane. How an endangered species learned its migration from an aircraft.
Wedding Decorations. Hang a paper crane over every table, with our origami kit.
Overhead Cranes and Hoists. Heavy lifting equipment for factories.
Frasier Crane. A radio psychiatrist in Seattle.
Crane or Heron? Telling one wading bird from another in flight.
The Bird Behind the Paper Crane. Why a wading bird became the best known origami model.
