{
"shared":{
  "id":"066492745a6948efdd828da7ad775f52",
  "leaflet_id":"95574d895a7d61bc",
  "revision":{"number":1,"approver":"ada","released_at":"2027-01-08T17:40:40.365Z","leaflets":[{"id":"95574d895a7d61bc","countries":["IE","US"],"paper":"a5","capacity":40,"lines":2,"needs_printing":true,"replaces":[]}],"stock":[]},
  "leaflet":{"paper":"a5","capacity":40,"statements":{"intro":{"en":{"text":"Read this first.","lines":1}},"kids":{"en":{"text":"Safe for children.","lines":1}}}},
  "plan":{"version":8,"is_fewest":true,"leaflets":[{"id":"95574d895a7d61bc","countries":["IE","US"],"paper":"a5","capacity":40,"lines":2,"needs_printing":false,"replaces":[]}],"stock":[{"leaflet_id":"95574d895a7d61bc","copies":5000,"action":"keep","usable_in":["IE","US"],"withdrawn_in":[]}],"contents":{"95574d895a7d61bc":{"paper":"a5","capacity":40,"statements":{"intro":{"en":{"text":"Read this first.","lines":1}},"kids":{"en":{"text":"Safe for children.","lines":1}}}}}},
  "supply":{"revision":1,"leaflet_id":"95574d895a7d61bc","status":"usable","leaflet":{"paper":"a5","capacity":40,"statements":{"intro":{"en":{"text":"Read this first.","lines":1}},"kids":{"en":{"text":"Safe for children.","lines":1}}}},"stock":[{"leaflet_id":"95574d895a7d61bc","status":"usable"}]}},
"late":{
  "id":"066492745abf380b66025a268b8dc422",
  "leaflet_id":"95574d895a7d61bc",
  "uncounted_id":"b3626405f7720090",
  "revision":{"number":1,"approver":"ada","released_at":"2027-01-08T17:40:40.382Z","leaflets":[{"id":"95574d895a7d61bc","countries":["IE"],"paper":"a5","capacity":40,"lines":2,"needs_printing":true,"replaces":[]}],"stock":[]},
  "leaflet":{"paper":"a5","capacity":40,"statements":{"intro":{"en":{"text":"Read this first.","lines":1}},"kids":{"en":{"text":"Safe for children.","lines":1}}}},
  "plan":{"version":13,"is_fewest":true,"leaflets":[{"id":"01ee0c18fc06a417","countries":["IE"],"paper":"a5","capacity":40,"lines":3,"needs_printing":true,"replaces":[]},{"id":"95574d895a7d61bc","countries":["US"],"paper":"a5","capacity":40,"lines":2,"needs_printing":false,"replaces":["01ee0c18fc06a417"]}],"stock":[{"leaflet_id":"95574d895a7d61bc","copies":5000,"action":"keep","usable_in":["US"],"withdrawn_in":[]}],"contents":{"01ee0c18fc06a417":{"paper":"a5","capacity":40,"statements":{"intro":{"en":{"text":"Read this first.","lines":1}},"kids":{"en":{"text":"Safe for children.","lines":1}},"rx":{"en":{"text":"Ask your doctor.","lines":1}}}},"95574d895a7d61bc":{"paper":"a5","capacity":40,"statements":{"intro":{"en":{"text":"Read this first.","lines":1}},"kids":{"en":{"text":"Safe for children.","lines":1}}}}}},
  "supply":{"revision":3,"leaflet_id":"01ee0c18fc06a417","status":"usable","leaflet":{"paper":"a5","capacity":40,"statements":{"intro":{"en":{"text":"Read this first.","lines":1}},"kids":{"en":{"text":"Safe for children.","lines":1}},"rx":{"en":{"text":"Ask your doctor.","lines":1}}}},"stock":[{"leaflet_id":"95574d895a7d61bc","status":"usable"}]}},
"plain":{
  "id":"066492745b3080eae764aab282af2f50",
  "leaflet_id":"95574d895a7d61bc",
  "revision":{"number":1,"approver":"ada","released_at":"2027-01-08T17:40:40.415Z","leaflets":[{"id":"95574d895a7d61bc","countries":["IE"],"paper":"a5","capacity":40,"lines":2,"needs_printing":true,"replaces":[]},{"id":"e138993203c76017","countries":["US"],"paper":"a5","capacity":40,"lines":1,"needs_printing":true,"replaces":[]}],"stock":[]},
  "leaflet":{"paper":"a5","capacity":40,"statements":{"intro":{"en":{"text":"Read this first.","lines":1}},"kids":{"en":{"text":"Safe for children.","lines":1}}}},
  "plan":{"version":8,"is_fewest":true,"leaflets":[{"id":"95574d895a7d61bc","countries":["IE"],"paper":"a5","capacity":40,"lines":2,"needs_printing":false,"replaces":[]},{"id":"e138993203c76017","countries":["US"],"paper":"a5","capacity":40,"lines":1,"needs_printing":true,"replaces":[]}],"stock":[{"leaflet_id":"95574d895a7d61bc","copies":5000,"action":"keep","usable_in":["IE"],"withdrawn_in":[]}],"contents":{"95574d895a7d61bc":{"paper":"a5","capacity":40,"statements":{"intro":{"en":{"text":"Read this first.","lines":1}},"kids":{"en":{"text":"Safe for children.","lines":1}}}},"e138993203c76017":{"paper":"a5","capacity":40,"statements":{"intro":{"en":{"text":"Read this first.","lines":1}}}}}},
  "supply":{"revision":1,"leaflet_id":"e138993203c76017","status":"usable","leaflet":{"paper":"a5","capacity":40,"statements":{"intro":{"en":{"text":"Read this first.","lines":1}}}},"stock":[]}}
}
