// These tests are of Save and Load, and of snapshots that earlier versions saved.

package holdrouter_test

import (
	"bytes"
	"encoding/binary"
	"encoding/hex"
	"hash/crc32"
	"testing"

	. "holdrouter"
)

func TestPlacesAndPassesOutlastARestart(t *testing.T) {
	router := newRouter(t)
	gives(t)(router.Request(10, 7, 2))
	gives(t)(router.Request(11, 7, 3))
	gives(t, "set aside copy 100 at branch 3 (request 11)")(router.Scan(100, 7, 3, nil))
	snapshot := save(t, router)
	router.Close()

	refused(t, ErrBadSnapshot)(Load(nil))
	refused(t, ErrBadSnapshot)(Load(snapshot[1:]))
	restored := load(t, snapshot)
	clear(snapshot)
	wantHolds(t, restored, 7,
		Hold{Request: 10, Pickup: 2, Stage: Waiting, Passes: 1},
		Hold{Request: 11, Pickup: 3, Stage: Ready, Book: 100, LastSeen: 3},
	)
}

func TestASuspensionOutlastsARestart(t *testing.T) {
	router := newRouterOn(t, 1, 2, 3)
	gives(t)(router.Request(10, 7, 3))
	gives(t)(router.Request(11, 7, 1))
	gives(t, "set aside copy 100 at branch 1 (request 11)")(router.Scan(100, 7, 1, nil))
	gives(t)(router.Suspend(10))
	restored := load(t, save(t, router))

	wantHolds(t, restored, 7,
		Hold{Request: 10, Pickup: 3, Stage: Suspended, Passes: 1},
		Hold{Request: 11, Pickup: 1, Stage: Ready, Book: 100, LastSeen: 1},
	)
	gives(t, "shelve copy 101 at branch 2")(restored.Scan(101, 7, 2, nil))
	gives(t, "pull copy 101 at branch 2 (request 10)")(restored.Resume(10))
}

func TestASnapshotWithABranchOffItsRouteIsRefused(t *testing.T) {
	router := newRouter(t)
	gives(t, "shelve copy 100 at branch 4")(router.Scan(100, 7, 4, nil))
	snapshot := save(t, router)
	withRoute := func(route ...byte) []byte {
		forged := bytes.Replace(snapshot[:len(snapshot)-4], []byte{1, 2, 3, 4}, route, 1)
		return binary.BigEndian.AppendUint32(forged, crc32.ChecksumIEEE(forged))
	}

	refused(t, ErrBadSnapshot)(Load(withRoute(1, 2, 3, 5)))
	restored := load(t, withRoute(1, 2, 5, 4))
	gives(t, "pull copy 100 at branch 4 (request 10)")(restored.Request(10, 7, 5))
}

func fromHex(t *testing.T, text string) []byte {
	t.Helper()
	snapshot, err := hex.DecodeString(text)
	if err != nil {
		t.Fatal(err)
	}
	return snapshot
}

func TestAnOlderSnapshotsJobsTakeTheNextDay(t *testing.T) {
	// The last version without days saved this.
	snapshot := fromHex(t, "852b37bb4e0654048da1fc02640a070b07621864078106074401020304620782674c03928"+
		"22b37b77002a20477121837dd9960b0c1b66d83ac4b4e85c28f1864c07c08030a0300c09c380b0200608435f95e")
	router := load(t, snapshot)
	wantJobs(t, router, 3, "set aside copy 100 at branch 3 (request 10), title 7, day 0")
	beginDay(t, router, 100, nil)
	wantJobs(t, router, 3, "set aside copy 100 at branch 3 (request 10), title 7, day 100")
	gives(t)(router.SuspendUntil(11, 103))
	gives(t)(router.Suspend(11))
	beginDay(t, router, 106, nil)
	wantHolds(t, router, 7,
		Hold{Request: 10, Pickup: 3, Stage: Ready, Book: 100, LastSeen: 3, Day: 100},
		Hold{Request: 11, Pickup: 2, Stage: Suspended},
	)
	gives(t)(router.SuspendUntil(11, 104))
	beginDay(t, router, 107, []Request{10},
		"release copy 100, last seen at branch 3 (request 10)",
		"pull copy 100 at branch 3",
	)
	wantHolds(t, router, 7, Hold{Request: 11, Pickup: 2, Stage: Waiting})
}

func TestAnOlderSnapshotsShipmentFromTheHoldShelfStays(t *testing.T) {
	// The last version that shipped such a copy saved this, once request 10 had changed from 3 to 2.
	snapshot := fromHex(t, "86bd302b37bb4e0654048da1fc0b02640a070b07621864078106074401020304620783674c"+
		"0392fffe822b37b77002a20577121837dd9960b0b2c5c1b66d83ac4b4e85c28f1864c0e259030a02000bc072e80b0300006060d1d900ba")
	router := load(t, snapshot)
	wantHolds(t, router, 7,
		Hold{Request: 10, Pickup: 2, Stage: Traveling, Book: 100, LastSeen: 3, Day: 11},
		Hold{Request: 11, Pickup: 3, Stage: Waiting},
	)
	wantJobs(t, router, 2, "ship copy 100 to branch 2 (request 10), title 7, day 11")
	wantJobs(t, router, 3)
}

func TestASnapshotWithEveryKindOfDayLoadsAndIsSavedAlike(t *testing.T) {
	// The first version that had PullFromHoldShelf saved this, on day 5.
	snapshot := fromHex(t, "86bd302b37bb4e0654048da1fc0502660a070b070c076818640718650718660718c8088106074401"+
		"020304640783674c0392fffe822b37b77002a30577121837dd9960b0b2c5c1b66d83ac4b4e85c28f1864c021b3030a010005"+
		"c09c380b020109c1b66d83ac4b4e85c28f1865c07c08040c04000562186602600883674c0392fffe822b37b7700260606218c883c28fb2c59bea0305c0295d959763d1")
	router := load(t, snapshot)
	if !bytes.Equal(save(t, router), snapshot) {
		t.Fatal("the snapshot's format has changed")
	}
	ready := Hold{Request: 12, Pickup: 4, Stage: Ready, Book: 101, LastSeen: 4, Day: 5}
	wantHolds(t, router, 7,
		Hold{Request: 10, Pickup: 1, Stage: PullingFromHoldShelf, Book: 100, LastSeen: 3, Day: 5},
		Hold{Request: 11, Pickup: 2, Stage: Suspended, Passes: 1, Until: 9},
		ready,
	)
	wantJobs(t, router, 3,
		"pull copy 100 from the hold shelf at branch 3 (request 10), title 7, day 5",
		"ship copy 200 to branch 3, title 8, day 5",
	)
	dayRefused(t, ErrDistantDay)(router.BeginDay(20, allowances))
	beginDay(t, router, 9, nil,
		"release copy 100, last seen at branch 3 (request 10)",
		"search for copy 100 at branch 3",
		"pull copy 102 at branch 2 (request 10)",
	)
	wantHolds(t, router, 7,
		Hold{Request: 10, Pickup: 1, Stage: Pulling, Book: 102, LastSeen: 2, Day: 9},
		Hold{Request: 11, Pickup: 2, Stage: Waiting, Passes: 1},
		ready,
	)
}
