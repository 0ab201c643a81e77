{"geysers":[{"id":1,"name":"Beehive","notebook":{"lines":[
{"written_at":100,"id":0,"entry":{"fact":{"eruption":{"start":20,"give_or_take":0}},"observer":"","note":""}},
{"written_at":100,"id":1,"entry":{"fact":{"eruption":{"start":51,"give_or_take":0,"length":120}},"observer":"","note":""}},
{"written_at":100,"id":2,"entry":{"fact":{"eruption":{"start":80,"give_or_take":5}},"observer":"","note":""}},
{"written_at":100,"id":3,"entry":{"fact":{"watch":{"from":100,"to":100,"is_open":true}},"observer":"Ada","note":""}},
{"written_at":130,"id":3,"entry":{"fact":{"watch":{"from":100,"to":130,"is_open":true}},"observer":"Ada","note":""}},
{"written_at":145,"id":5,"pooled":{"crossed_out":[{"name":"3k40vk8xE9Ow","made_at":101,"counts_from":101,"changes":2},{"fact":{"eruption":{"start":10,"give_or_take":0}},"observer":"","note":""}]}},
{"written_at":145,"id":6,"pooled":{"other_account":[{"name":"WKHY2VSHPpYh","made_at":100,"counts_from":100,"changes":1},{"fact":{"eruption":{"start":51,"give_or_take":0,"length":120}},"observer":"","note":""}]}},
{"written_at":145,"id":7,"entry":{"fact":{"watch":{"from":100,"to":120,"is_open":false}},"observer":"Ada","note":""},"pooled":{"stands":{"name":"LWW0jI4OahZv","made_at":140,"counts_from":140,"changes":3}}},
{"written_at":145,"id":3,"entry":{"fact":{"watch":{"from":130,"to":130,"is_open":true}},"observer":"Ada","note":""},"pooled":"carried_on"},
{"written_at":145,"id":1,"entry":{"fact":{"eruption":{"start":50,"give_or_take":0,"length":110}},"observer":"","note":""},"pooled":{"stands":{"name":"Hvnj7G/g973H","made_at":100,"counts_from":100,"changes":1}}},
{"written_at":145,"id":10,"entry":{"fact":{"eruption":{"start":90,"give_or_take":0}},"observer":"","note":""},"pooled":{"stands":{"name":"moNOLM+mdAK8","made_at":100,"counts_from":100,"changes":1}}},
{"written_at":150,"id":3,"entry":{"fact":{"watch":{"from":130,"to":150,"is_open":true}},"observer":"Ada","note":""}},
{"written_at":159,"id":12,"entry":{"fact":{"eruption":{"start":153,"give_or_take":0,"length":30}},"observer":"","note":""}},
{"written_at":170,"id":13,"pooled":{"other_account":[{"name":"WRuD6qViv/rR","made_at":158,"counts_from":158,"changes":1},{"fact":{"eruption":{"start":152,"give_or_take":0}},"observer":"","note":""}]}},
{"written_at":170,"id":14,"entry":{"fact":{"watch":{"from":160,"to":160,"is_open":false}},"observer":"Bo","note":""},"pooled":{"stands":{"name":"7LVqq5IiQZzO","made_at":160,"counts_from":160,"changes":1}}},
{"written_at":170,"id":10,"entry":{"fact":{"eruption":{"start":91,"give_or_take":0,"length":60}},"observer":"","note":""},"pooled":{"stands":{"name":"moNOLM+mdAK8","made_at":156,"counts_from":156,"changes":2}}}]},"is_example":false}],"next_id":2}
