{"geysers":[{"id":1,"name":"Beehive","notebook":{"lines":[
{"written_at":100,"id":0,"entry":{"fact":{"eruption":{"start":50,"give_or_take":0,"length":110}},"observer":"","note":""}},
{"written_at":100,"id":1,"entry":{"fact":{"eruption":{"start":90,"give_or_take":0}},"observer":"","note":""}},
{"written_at":100,"id":2,"entry":{"fact":{"eruption":{"start":10,"give_or_take":0}},"observer":"","note":""}},
{"written_at":101,"id":2},
{"written_at":135,"id":4,"pooled":{"other_account":[{"name":"WKHY2VSHPpYh","made_at":100,"counts_from":100,"changes":1},{"fact":{"eruption":{"start":51,"give_or_take":0,"length":120}},"observer":"","note":""}]}},
{"written_at":135,"id":5,"entry":{"fact":{"watch":{"from":100,"to":130,"is_open":false}},"observer":"Ada","note":""},"pooled":{"stands":{"name":"LWW0jI4OahZv","made_at":130,"counts_from":130,"changes":2}}},
{"written_at":135,"id":6,"entry":{"fact":{"eruption":{"start":20,"give_or_take":0}},"observer":"","note":""},"pooled":{"stands":{"name":"ugVU5z1VyU6J","made_at":100,"counts_from":100,"changes":1}}},
{"written_at":135,"id":7,"entry":{"fact":{"eruption":{"start":80,"give_or_take":5}},"observer":"","note":""},"pooled":{"stands":{"name":"4ru6rwPLGrN4","made_at":100,"counts_from":100,"changes":1}}},
{"written_at":140,"id":5,"entry":{"fact":{"watch":{"from":100,"to":120,"is_open":false}},"observer":"Ada","note":""}},
{"written_at":156,"id":1,"entry":{"fact":{"eruption":{"start":91,"give_or_take":0,"length":60}},"observer":"","note":""}},
{"written_at":158,"id":10,"entry":{"fact":{"eruption":{"start":152,"give_or_take":0}},"observer":"","note":""}},
{"written_at":160,"id":11,"entry":{"fact":{"watch":{"from":160,"to":160,"is_open":true}},"observer":"Bo","note":""}}]},"is_example":false}],"next_id":2}
