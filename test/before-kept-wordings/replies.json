{
"withdrawn":{
  "id":"066499d46e05909a74065384db759704",
  "leaflet_id":"8dc914dfe07e5d7c",
  "revision":{"number":1,"approver":"ada","released_at":"2027-01-09T02:28:37.025Z","leaflets":[{"id":"8dc914dfe07e5d7c","countries":["IE","US"],"paper":"a5","capacity":40,"lines":2,"needs_printing":true,"replaces":[]}],"stock":[]},
  "leaflet":{"paper":"a5","capacity":40,"statements":{"intro":{"en":{"text":"Read this first.","lines":1}},"mri":{"en":{"text":"MRI safe.","lines":1}}}},
  "sheet":{"leaflet_id":"8dc914dfe07e5d7c","paper":"a5","blocks":[{"language":"en","text":"Read this first.","lines":1},{"language":"en","text":"MRI safe.","lines":1},{"text":"REF 8dc914dfe07e5d7c","lines":1}],"lines":3},
  "order":{"revision":1,"countries":[{"country":"US","demand":100000,"status":"usable","from_stock":[{"leaflet_id":"8dc914dfe07e5d7c","copies":1}],"to_print":99999,"unmet":0}],"print":[{"leaflet_id":"8dc914dfe07e5d7c","paper":"a5","copies":99999}],"left_over":[]},
  "plan":{"version":9,"is_fewest":true,"leaflets":[{"id":"8dc914dfe07e5d7c","countries":["IE","US"],"paper":"a5","capacity":40,"lines":2,"needs_printing":false,"replaces":[]}],"stock":[{"leaflet_id":"8dc914dfe07e5d7c","copies":1,"action":"keep","usable_in":["IE","US"],"withdrawn_in":[]}],"contents":{"8dc914dfe07e5d7c":{"paper":"a5","capacity":40,"statements":{"intro":{"en":{"text":"Read this first.","lines":1}},"mri":{"en":{"text":"MRI safe.","lines":1}}}}}}},
"reworded":{
  "id":"066499d46e3470dd626b34d87f17ee7e",
  "leaflet_id":"95574d895a7d61bc",
  "revision":{"number":1,"approver":"ada","released_at":"2027-01-09T02:28:37.033Z","leaflets":[{"id":"95574d895a7d61bc","countries":["IE","US"],"paper":"a5","capacity":40,"lines":2,"needs_printing":true,"replaces":[]}],"stock":[]},
  "leaflet":{"paper":"a5","capacity":40,"statements":{"intro":{"en":{"text":"Read this first.","lines":1}},"kids":{"en":{"text":"Safe for children.","lines":1}}}},
  "sheet":{"leaflet_id":"95574d895a7d61bc","paper":"a5","blocks":[{"language":"en","text":"Read this first.","lines":1},{"language":"en","text":"Safe for children.","lines":1},{"text":"REF 95574d895a7d61bc","lines":1}],"lines":3},
  "order":{"revision":2,"countries":[],"print":[],"left_over":[{"leaflet_id":"95574d895a7d61bc","copies":5000}]},
  "plan":{"version":11,"is_fewest":true,"leaflets":[{"id":"e5e0a0d3e1fce247","countries":["IE"],"paper":"a5","capacity":40,"lines":2,"needs_printing":true,"replaces":["c1f96ff7b1e5ab11"]},{"id":"e138993203c76017","countries":["US"],"paper":"a5","capacity":40,"lines":1,"needs_printing":true,"replaces":[]}],"stock":[{"leaflet_id":"95574d895a7d61bc","copies":5000,"action":"use_up","usable_in":["US"],"withdrawn_in":[]}],"contents":{"e5e0a0d3e1fce247":{"paper":"a5","capacity":40,"statements":{"children":{"en":{"text":"Safe for children over 3.","lines":1}},"intro":{"en":{"text":"Read this first.","lines":1}}}},"e138993203c76017":{"paper":"a5","capacity":40,"statements":{"intro":{"en":{"text":"Read this first.","lines":1}}}}}}},
"lifted":{
  "id":"066499d46e53b0eb401313d73dee7c26",
  "leaflet_id":"95574d895a7d61bc",
  "revision":{"number":1,"approver":"ada","released_at":"2027-01-09T02:28:37.041Z","leaflets":[{"id":"95574d895a7d61bc","countries":["IE","US"],"paper":"a5","capacity":40,"lines":2,"needs_printing":true,"replaces":[]}],"stock":[]},
  "leaflet":{"paper":"a5","capacity":40,"statements":{"intro":{"en":{"text":"Read this first.","lines":1}},"kids":{"en":{"text":"Safe for children.","lines":1}}}},
  "sheet":{"leaflet_id":"95574d895a7d61bc","paper":"a5","blocks":[{"language":"en","text":"Read this first.","lines":1},{"language":"en","text":"Safe for children.","lines":1},{"text":"REF 95574d895a7d61bc","lines":1}],"lines":3},
  "order":{"revision":2,"countries":[],"print":[],"left_over":[{"leaflet_id":"95574d895a7d61bc","copies":5000}]},
  "plan":{"version":10,"is_fewest":true,"leaflets":[{"id":"95574d895a7d61bc","countries":["IE","US"],"paper":"a5","capacity":40,"lines":2,"needs_printing":false,"replaces":["e138993203c76017"]}],"stock":[{"leaflet_id":"95574d895a7d61bc","copies":5000,"action":"keep","usable_in":["IE","US"],"withdrawn_in":[]}],"contents":{"95574d895a7d61bc":{"paper":"a5","capacity":40,"statements":{"intro":{"en":{"text":"Read this first.","lines":1}},"kids":{"en":{"text":"Safe for children.","lines":1}}}}}}},
"unaffected":{
  "id":"066499d46e72f00c03daaacfff551aa0",
  "leaflet_id":"95574d895a7d61bc",
  "revision":{"number":1,"approver":"ada","released_at":"2027-01-09T02:28:37.049Z","leaflets":[{"id":"95574d895a7d61bc","countries":["IE","US"],"paper":"a5","capacity":40,"lines":2,"needs_printing":true,"replaces":[]}],"stock":[]},
  "leaflet":{"paper":"a5","capacity":40,"statements":{"intro":{"en":{"text":"Read this first.","lines":1}},"kids":{"en":{"text":"Safe for children.","lines":1}}}},
  "sheet":{"leaflet_id":"95574d895a7d61bc","paper":"a5","blocks":[{"language":"en","text":"Read this first.","lines":1},{"language":"en","text":"Safe for children.","lines":1},{"text":"REF 95574d895a7d61bc","lines":1}],"lines":3},
  "order":{"revision":2,"countries":[],"print":[],"left_over":[{"leaflet_id":"95574d895a7d61bc","copies":5000}]},
  "plan":{"version":10,"is_fewest":true,"leaflets":[{"id":"e138993203c76017","countries":["IE","US"],"paper":"a5","capacity":40,"lines":1,"needs_printing":true,"replaces":["95574d895a7d61bc"]}],"stock":[{"leaflet_id":"95574d895a7d61bc","copies":5000,"action":"use_up","usable_in":["IE"],"withdrawn_in":[]}],"contents":{"e138993203c76017":{"paper":"a5","capacity":40,"statements":{"intro":{"en":{"text":"Read this first.","lines":1}}}}}}}
}
