{"geysers":[{"id":1,"name":"Beehive","notebook":{"lines":[
{"written_at":30065485,"id":0,"entry":{"fact":{"watch":{"from":30064800,"to":30065485,"is_open":false}},"observer":"","note":""}},
{"written_at":30065485,"id":1,"entry":{"fact":{"eruption":{"start":30064800,"give_or_take":0,"length":120}},"observer":"","note":""}},
{"written_at":30065485,"id":2,"entry":{"fact":{"eruption":{"start":30064820,"give_or_take":0,"length":240}},"observer":"","note":""}},
{"written_at":30065485,"id":3,"entry":{"fact":{"eruption":{"start":30064860,"give_or_take":0,"length":120}},"observer":"","note":""}},
{"written_at":30065485,"id":4,"entry":{"fact":{"eruption":{"start":30064880,"give_or_take":0,"length":600}},"observer":"","note":""},"board":{"posted_at":30065485,"forecast":{"window":{"opens":30064886,"likely":30064900,"closes":30064934},"after":{"start":30064880,"give_or_take":0,"length":600},"kind":"unsorted","waits":3}}},
{"written_at":30065485,"id":5,"entry":{"fact":{"eruption":{"start":30064920,"give_or_take":0,"length":120}},"observer":"","note":""},"board":{"posted_at":30065485,"forecast":{"window":{"opens":30064930,"likely":30064960,"closes":30064970},"after":{"start":30064920,"give_or_take":0,"length":120},"kind":"unsorted","waits":4}}},
{"written_at":30065485,"id":6,"entry":{"fact":{"eruption":{"start":30064940,"give_or_take":0,"length":240}},"observer":"","note":""},"board":{"posted_at":30065485,"forecast":{"window":{"opens":30064952,"likely":30064960,"closes":30064988},"after":{"start":30064940,"give_or_take":0,"length":240},"kind":"unsorted","waits":5}}},
{"written_at":30065485,"id":7,"entry":{"fact":{"eruption":{"start":30064980,"give_or_take":0,"length":120}},"observer":"","note":""},"board":{"posted_at":30065485,"forecast":{"window":{"opens":30064993,"likely":30065020,"closes":30065027},"after":{"start":30064980,"give_or_take":0,"length":120},"kind":"unsorted","waits":6}}},
{"written_at":30065485,"id":8,"entry":{"fact":{"eruption":{"start":30065000,"give_or_take":0,"length":240}},"observer":"","note":""},"board":{"posted_at":30065485,"forecast":{"window":{"opens":30065038,"likely":30065040,"closes":30065042},"after":{"start":30065000,"give_or_take":0,"length":240},"kind":"long","waits":3}}},
{"written_at":30065485,"id":9,"entry":{"fact":{"eruption":{"start":30065040,"give_or_take":0,"length":120}},"observer":"","note":""},"board":{"posted_at":30065485,"forecast":{"window":{"opens":30065058,"likely":30065060,"closes":30065062},"after":{"start":30065040,"give_or_take":0,"length":120},"kind":"short","waits":4}}},
{"written_at":30065485,"id":10,"entry":{"fact":{"eruption":{"start":30065060,"give_or_take":0,"length":660}},"observer":"","note":""},"board":{"posted_at":30065485,"forecast":{"window":{"opens":30065075,"likely":30065080,"closes":30065105},"after":{"start":30065060,"give_or_take":0,"length":660},"kind":"unsorted","waits":9}}},
{"written_at":30065485,"id":11,"entry":{"fact":{"eruption":{"start":30065100,"give_or_take":0,"length":120}},"observer":"","note":""},"board":{"posted_at":30065485,"forecast":{"window":{"opens":30065116,"likely":30065140,"closes":30065144},"after":{"start":30065100,"give_or_take":0,"length":120},"kind":"unsorted","waits":10}}},
{"written_at":30065485,"id":12,"entry":{"fact":{"eruption":{"start":30065120,"give_or_take":0,"length":240}},"observer":"","note":""},"board":{"posted_at":30065485,"forecast":{"window":{"opens":30065136,"likely":30065140,"closes":30065164},"after":{"start":30065120,"give_or_take":0,"length":240},"kind":"unsorted","waits":11}}},
{"written_at":30065485,"id":13,"entry":{"fact":{"eruption":{"start":30065160,"give_or_take":0,"length":120}},"observer":"","note":""},"board":{"posted_at":30065485,"forecast":{"window":{"opens":30065176,"likely":30065200,"closes":30065204},"after":{"start":30065160,"give_or_take":0,"length":120},"kind":"unsorted","waits":12}}},
{"written_at":30065485,"id":14,"entry":{"fact":{"eruption":{"start":30065180,"give_or_take":0,"length":240}},"observer":"","note":""},"board":{"posted_at":30065485,"forecast":{"window":{"opens":30065196,"likely":30065200,"closes":30065224},"after":{"start":30065180,"give_or_take":0,"length":240},"kind":"unsorted","waits":13}}},
{"written_at":30065485,"id":15,"entry":{"fact":{"eruption":{"start":30065220,"give_or_take":0,"length":120}},"observer":"","note":""},"board":{"posted_at":30065485,"forecast":{"window":{"opens":30065237,"likely":30065260,"closes":30065263},"after":{"start":30065220,"give_or_take":0,"length":120},"kind":"unsorted","waits":14}}},
{"written_at":30065485,"id":16,"entry":{"fact":{"eruption":{"start":30065240,"give_or_take":0,"length":720}},"observer":"","note":""}},
{"written_at":30065485,"id":17,"entry":{"fact":{"eruption":{"start":30065280,"give_or_take":0,"length":120}},"observer":"","note":""},"board":{"posted_at":30065485,"forecast":{"window":{"opens":30065296,"likely":30065300,"closes":30065324},"after":{"start":30065280,"give_or_take":0,"length":120},"kind":"short","waits":13}}},
{"written_at":30065485,"id":18,"entry":{"fact":{"eruption":{"start":30065300,"give_or_take":0,"length":240}},"observer":"","note":""},"board":{"posted_at":30065485,"forecast":{"window":{"opens":30065317,"likely":30065320,"closes":30065343},"after":{"start":30065300,"give_or_take":0,"length":240},"kind":"short","waits":14}}},
{"written_at":30065485,"id":19,"entry":{"fact":{"eruption":{"start":30065340,"give_or_take":0,"length":120}},"observer":"","note":""},"board":{"posted_at":30065485,"forecast":{"window":{"opens":30065357,"likely":30065360,"closes":30065383},"after":{"start":30065340,"give_or_take":0,"length":120},"kind":"short","waits":15}}},
{"written_at":30065485,"id":20,"entry":{"fact":{"eruption":{"start":30065360,"give_or_take":0,"length":240}},"observer":"","note":""},"board":{"posted_at":30065485,"forecast":{"window":{"opens":30065377,"likely":30065380,"closes":30065403},"after":{"start":30065360,"give_or_take":0,"length":240},"kind":"short","waits":16}}},
{"written_at":30065485,"id":21,"entry":{"fact":{"eruption":{"start":30065400,"give_or_take":0,"length":120}},"observer":"","note":""},"board":{"posted_at":30065485,"forecast":{"window":{"opens":30065417,"likely":30065420,"closes":30065443},"after":{"start":30065400,"give_or_take":0,"length":120},"kind":"short","waits":17}}},
{"written_at":30065485,"id":22,"entry":{"fact":{"eruption":{"start":30065420,"give_or_take":0,"length":240}},"observer":"","note":""},"board":{"posted_at":30065485,"forecast":{"window":{"opens":30065437,"likely":30065440,"closes":30065463},"after":{"start":30065420,"give_or_take":0,"length":240},"kind":"short","waits":18}}},
{"written_at":30065485,"id":23,"entry":{"fact":{"eruption":{"start":30065460,"give_or_take":0,"length":120}},"observer":"","note":""},"board":{"posted_at":30065485,"forecast":{"window":{"opens":30065477,"likely":30065480,"closes":30065503},"after":{"start":30065460,"give_or_take":0,"length":120},"kind":"short","waits":19}}},
{"written_at":30065485,"id":24,"entry":{"fact":{"eruption":{"start":30065480,"give_or_take":0,"length":240}},"observer":"","note":""},"board":{"posted_at":30065485,"forecast":{"window":{"opens":30065498,"likely":30065500,"closes":30065522},"after":{"start":30065480,"give_or_take":0,"length":240},"kind":"short","waits":20}}}]},"is_example":false}],"next_id":2}
