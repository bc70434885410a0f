{"name":"Wickerford","crossing":75,"places":[{"id":1,"name":"Cottages","kind":"home","at":{"x":60,"y":115},"closed_in":[]},{"id":2,"name":"Bakery","kind":"store","at":{"x":140,"y":75},"hours":{"start":360,"length":480},"closed_in":[]},{"id":3,"name":"Smithy","kind":"workshop","at":{"x":150,"y":215},"hours":{"start":540,"length":480},"closed_in":[]},{"id":4,"name":"Tavern","kind":"tavern","at":{"x":275,"y":150},"hours":{"start":1020,"length":540},"closed_in":[]},{"id":5,"name":"Square","kind":"outdoors","at":{"x":195,"y":135},"closed_in":[]},{"id":6,"name":"Chapel","kind":"temple","at":{"x":245,"y":45},"closed_in":[]},{"id":7,"name":"Gatehouse","kind":"tower","at":{"x":350,"y":75},"closed_in":[]},{"id":8,"name":"Jetty","kind":"waterside","at":{"x":335,"y":225},"closed_in":[]},{"id":9,"name":"Orchard","kind":"outdoors","at":{"x":55,"y":220},"closed_in":[]}],"people":[{"id":11,"name":"Odile","hue":345},{"id":12,"name":"Voss","hue":220},{"id":13,"name":"Marta","hue":28},{"id":14,"name":"Bram","hue":185},{"id":15,"name":"Pip","hue":110},{"id":16,"name":"Anselm","hue":275}],"conditions":[{"id":21,"name":"Rain","kind":"weather"},{"id":22,"name":"Harvest fair","kind":"story"},{"id":23,"name":"Curfew","kind":"story"}],"blocks":[{"lane":{"person":11},"span":{"start":180,"length":480},"activity":"sleep","place":4},{"lane":{"person":11},"span":{"start":660,"length":180},"activity":"wander","place":5},{"lane":{"person":11},"span":{"start":840,"length":150},"activity":"wander","place":6},{"lane":{"person":11},"span":{"start":1020,"length":390},"activity":"work","place":4},{"lane":{"person":11},"span":{"start":1410,"length":150},"activity":"wander","place":8},{"lane":{"person":11,"condition":21},"span":{"start":660,"length":360},"activity":"work","place":4},{"lane":{"person":11,"condition":22},"span":{"start":540,"length":300},"activity":"work","place":5},{"lane":{"person":11,"condition":23},"span":{"start":1320,"length":300},"activity":"work","place":4},{"lane":{"person":12},"span":{"start":120,"length":420},"activity":"sleep","place":7},{"lane":{"person":12},"span":{"start":540,"length":360},"activity":"work","place":7},{"lane":{"person":12},"span":{"start":900,"length":120},"activity":"wander","place":6},{"lane":{"person":12},"span":{"start":1020,"length":360},"activity":"work","place":7},{"lane":{"person":12},"span":{"start":1380,"length":180},"activity":"wander","place":8},{"lane":{"person":12,"condition":22},"span":{"start":660,"length":240},"activity":"work","place":5},{"lane":{"person":12,"condition":23},"span":{"start":1260,"length":480},"activity":"work","place":5},{"lane":{"person":13},"span":{"start":1260,"length":510},"activity":"sleep","place":1},{"lane":{"person":13},"span":{"start":360,"length":480},"activity":"work","place":2},{"lane":{"person":13},"span":{"start":840,"length":180},"activity":"wander","place":5},{"lane":{"person":13},"span":{"start":1020,"length":240},"activity":"wander","place":9},{"lane":{"person":13,"condition":21},"span":{"start":990,"length":150},"activity":"wander","place":3},{"lane":{"person":13,"condition":21},"span":{"start":1140,"length":120},"activity":"sleep","place":1},{"lane":{"person":13,"condition":22},"span":{"start":660,"length":420},"activity":"work","place":5},{"lane":{"person":14},"span":{"start":1380,"length":600},"activity":"sleep","place":1},{"lane":{"person":14},"span":{"start":540,"length":480},"activity":"work","place":3},{"lane":{"person":14},"span":{"start":1020,"length":120},"activity":"wander","place":9},{"lane":{"person":14},"span":{"start":1140,"length":240},"activity":"wander","place":4},{"lane":{"person":14,"condition":21},"span":{"start":1020,"length":120},"activity":"work","place":3},{"lane":{"person":14,"condition":23},"span":{"start":1260,"length":120},"activity":"sleep","place":1},{"lane":{"person":15},"span":{"start":120,"length":480},"activity":"sleep","place":1},{"lane":{"person":15},"span":{"start":600,"length":300},"activity":"wander","place":8},{"lane":{"person":15},"span":{"start":900,"length":300},"activity":"wander","place":5},{"lane":{"person":15},"span":{"start":1200,"length":360},"activity":"work","place":4},{"lane":{"person":15,"condition":21},"span":{"start":600,"length":600},"activity":"wander","place":2},{"lane":{"person":16},"span":{"start":1320,"length":420},"activity":"sleep","place":6},{"lane":{"person":16},"span":{"start":300,"length":540},"activity":"work","place":6},{"lane":{"person":16},"span":{"start":840,"length":240},"activity":"wander","place":5},{"lane":{"person":16},"span":{"start":1080,"length":240},"activity":"wander","place":4},{"lane":{"person":16,"condition":21},"span":{"start":840,"length":240},"activity":"work","place":6},{"lane":{"person":16,"condition":23},"span":{"start":1260,"length":60},"activity":"sleep","place":6}],"quests":[{"id":31,"name":"The bribe","cast":[11,12],"minutes":20,"is_alone":true,"alertness":"awake","needs":[],"rules_out":[]},{"id":32,"name":"Sweethearts","cast":[13,14],"minutes":30,"is_alone":true,"alertness":"awake","needs":[],"rules_out":[]},{"id":33,"name":"Loaded dice","cast":[14,16,11],"minutes":60,"is_alone":false,"place":4,"alertness":"awake","needs":[],"rules_out":[]},{"id":34,"name":"Steal the key","cast":[12],"minutes":15,"is_alone":true,"place":7,"alertness":"asleep","needs":[],"rules_out":[]}],"rules":[]}
